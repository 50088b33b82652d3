// The pictures of people. Each sits with the origin at the waterline below them.
import ../cast { Person }
import ../geometry { Point }

type Headwear = straw | cone | bun | scarf | cap | shaved

pub data Look { headwear: Headwear, clothes: Literal, trim: Literal, skin: Literal, is_gray: Bool }

fn look(
  headwear: Headwear,
  clothes: Literal,
  trim: Literal,
  skin: Literal,
  is_gray: Bool = false,
) -> Look {
  Look { headwear, clothes, trim, skin, is_gray }
}

pub table look_of(person: Person) -> Look {
  :bua    => look(:straw, "#41569c", "#e9b44c", "#d9a274", is_gray: true)
  :chai   => look(:cone, "#6c8f3d", "#d9633b", "#b97d4f")
  :fon    => look(:straw, "#e0705a", "#3f9f8f", "#e6b387")
  :mali   => look(:bun, "#ee8fb3", "#fff3d6", "#e9ba90")
  :dao    => look(:straw, "#8c56a3", "#f0c23c", "#d9a274")
  :somsak => look(:cap, "#e6b93f", "#3d8a55", "#c68b5c")
  :nok    => look(:cap, "#e4d5b0", "#d63c34", "#e0ab7e")
  :noi    => look(:scarf, "#fff6e3", "#d63c34", "#e0ab7e")
  :heng   => look(:cone, "#85573a", "#f2a03d", "#edc299")
  :lek    => look(:scarf, "#f3ede0", "#2f6fc1", "#c68b5c")
  :tam    => look(:scarf, "#4db3d1", "#f6d44b", "#d29a6a")
  :wan    => look(:bun, "#2f8f83", "#f08a4b", "#edc299")
  :kiet   => look(:cone, "#59657a", "#c9683f", "#c68b5c", is_gray: true)
  :pim    => look(:bun, "#c9683f", "#63c0c8", "#d9a274")
  :yot    => look(:cap, "#2e4d7b", "#f4f1e6", "#b07548")
  :anan   => look(:shaved, "#f08c1a", "#f7c14b", "#d29a6a")
}

// `gaze` turns the face, from -1 for left to 1 for right.
pub view Figure(person: Person, gaze: F64) {
  live style = look_of(person)

  <path d="M-19-18Q-21-54-7-57H7Q21-54 19-18Z" fill={@style.clothes}/>
  <path d="M-7-57 0-47 7-57Z" fill={@style.skin} stroke={@style.trim} stroke-width="2"/>
  <g transform="translate(0 -70)">
    if @style.headwear != :shaved {
      <circle cy="-1" r="16" fill={if @style.is_gray { "#ddd8d0" } else { "#2b2024" }}/>
    }
    <circle class="face" cx={gaze * 1.5} cy="1" r="14" fill={@style.skin}/>
    <g
      transform="translate({(gaze * 5.0).to_fixed(1)} 0)"
      fill="none"
      stroke="#3b2417"
      stroke-linecap="round"
    >
      <path d="M-8 6h0M8 6h0" stroke="#e2705e" stroke-width="5" opacity="0.45"/>
      <path d="M-5 1v1M5 1v1" stroke-width="2.6"/>
      <path d="M-3 8q3 3 6 0" stroke-width="1.4"/>
    </g>
    <Hat headwear={@style.headwear} trim={@style.trim}/>
  </g>
}

view Hat(headwear: Headwear, trim: Literal) {
  match headwear {
    :straw => {
      <path d="M-27-5Q-17-12-12-24H12Q17-12 27-5Q0-1-27-5Z" fill="#ecca7e" stroke="#b58a3c"/>
      <path d="M-16-15Q0-12 16-15" fill="none" stroke={trim} stroke-width="3"/>
    }
    :cone => {
      <path d="M-28-5 0-28 28-5Q0-1-28-5Z" fill="#e2bb6c" stroke="#b58a3c"/>
      <path d="M-12-4 0-28 12-4" fill="none" stroke="#b58a3c"/>
    }
    :bun => {
      <circle cy="-20" r="8" fill="#2b2024"/>
      <path d="M-16 0A16 16 0 0 1 16 0Q6-3 2-9Q-4-2-16 0Z" fill="#2b2024"/>
      <circle cx="10" cy="-14" r="4" fill={trim}/>
    }
    :scarf => <path d="M-16-3A16 15 0 0 1 11-14L20-22L21-13L15-9L16-3Q0-7-16-3Z" fill={trim}/>
    :cap => {
      <path d="M-15-5-18-17Q0-24 18-17L15-5Z" fill={trim}/>
      <path d="M-17-6H17Q0 2-17-6Z" fill="#2b2024"/>
    }
    :shaved => {}
  }
}

pub view Arm(person: Person, shoulder: Point, hand: Point) {
  live elbow = shoulder.toward(hand, 0.5) + Point { y: 9.0 }

  <path
    d="M{shoulder.pair()}Q{@elbow.pair()} {hand.pair()}"
    fill="none"
    stroke="#0003"
    stroke-width="9.5"
    stroke-linecap="round"
  />
  <path
    d="M{shoulder.pair()}Q{@elbow.pair()} {hand.pair()}"
    fill="none"
    stroke={look_of(person).clothes}
    stroke-width="8"
    stroke-linecap="round"
  />
  <circle transform="translate({hand.pair()})" r="5.5" fill={look_of(person).skin}/>
}

pub view Portrait(person: Person) {
  <svg class="portrait" viewBox="-34 -103 68 68" aria-hidden="true">
    <Figure person={person} gaze={0.0}/>
  </svg>
}
