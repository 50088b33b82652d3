// The picture of a boat, with the origin at the middle of its waterline. Its prows end at -120 and
// 120, which is where they touch the next boat's.
import ../cast { Person, Trade }
import ../clock { Time }
import ../geometry { Point }
import ../scene { Boat }
import ./person { Arm, Figure, look_of }

pub view Sampan(boat: Boat, time: Time) {
  live stroke = boat.pace * (F64(time) / 170.0 + F64(Int(boat.person))).sin()
  live grip = Point { x: @stroke * 12.0, y: -36.0 }

  <path d="M-92 0Q-70 24 0 24T92 0Z" fill="#0c3b40" opacity="0.28"/>
  <path d="M-112-37Q0-29 112-37L90-12H-90Z" fill="#4c2c19"/>
  <Wares trade={boat.person.trade} trim={look_of(boat.person).trim}/>
  <Rower
    person={boat.person}
    reach={boat.reach}
    gaze={(boat.reach + boat.pace).clamp(-1.0, 1.0)}
    grip={@grip}
  />
  <Hull person={boat.person}/>
  if boat.pace != 0.0 {
    <g opacity={boat.pace.abs().to_fixed(2)}>
      <path
        transform="translate({@grip.pair()}) rotate({(boat.pace * 38.0 - @stroke * 22.0).to_fixed(1)})"
        d="M-2-16H2V30Q8 36 5 56H-5Q-8 36-2 30Z"
        fill="#e0b070"
      />
      <path
        transform="scale({boat.pace.sign()} 1)"
        d="M92 2q-14 9-44 9M-84 3q-30 5-62 2M-66 11q-30 5-56 4"
        fill="none"
        stroke="#eafaf2"
        stroke-width="2.5"
        stroke-linecap="round"
        opacity="0.6"
      />
    </g>
  }
}

// Someone who's trading shuffles toward the prow, and holds out both hands.
view Rower(person: Person, reach: F64, gaze: F64, grip: Point) {
  live offered = Point { x: reach * 40.0, y: -43.0 }

  <g transform="translate({(reach * 62.0).to_fixed(1)} 0)">
    <Figure person={person} gaze={gaze}/>
    for side in [-1, 1] {
      <Arm
        person={person}
        shoulder={Point { x: F64(side) * 13.0, y: -48.0 }}
        hand={grip.toward(@offered, reach.abs()) + Point { x: F64(side) * 7.0 }}
      />
    }
  </g>
}

view Hull(person: Person) {
  <path d="M-120-41Q-84-22 0-22T120-41L119-33Q104-8 80 3H-80Q-104-8-119-33Z" fill="#8d5630"/>
  <path d="M-96-7Q0 0 96-7L80 3H-80Z" fill="#6a3e22"/>
  <path
    d="M-118-39Q-84-22 0-22T118-39"
    fill="none"
    stroke={look_of(person).trim}
    stroke-width="4"
    stroke-linecap="round"
  />
  <path
    d="M-88 3q11 3 22 0t22 0t22 0t22 0t22 0t22 0t22 0t22 0"
    fill="none"
    stroke="#d5f2e6"
    stroke-width="2"
    stroke-linecap="round"
    opacity="0.7"
  />
  <text class="boat-name" y="-7">{person.title}</text>
}

// The fittings that show a boat's trade. They're only scenery, and stay behind the things.
view Wares(trade: Trade, trim: Literal) {
  <g transform="translate(-72 -30)">
    match trade {
      :grower => <path
        d="M0 0Q-34-22-30-48Q-6-36 0 0Q-14-40 0-62Q14-40 0 0Q6-34 26-46Q30-20 0 0Z"
        fill="#5f9e58"
        stroke="#437c45"
      />
      :grocer | :florist | :brewer => <Parasol color={trim}/>
      :cook => {
        <path
          d="M-8-40q-7-8 0-15t0-15M7-42q-7-8 0-15t0-15"
          fill="none"
          stroke="#fff"
          stroke-width="4"
          stroke-linecap="round"
          opacity="0.5"
        />
        <path d="M-20 4V-28H20V4Z" fill="#b9c2c6"/>
        <path d="M-23-28Q0-42 23-28Z" fill="#8b979d"/>
      }
      :potter => <path d="M-10 4Q-28-20-9-32L-13-39H13L9-32Q28-20 10 4Z" fill="#b9704a"/>
      :washer => {
        <path
          d="M-14-19h0M0-23h0M14-19h0"
          stroke="#f2fbfb"
          stroke-width="18"
          stroke-linecap="round"
        />
        <path d="M-25-18H25L20 4H-20Z" fill="#8fa5ad"/>
      }
      :monk | :shopper => <path
        d="M-26 0V-52L2-43L-26-34"
        fill={trim}
        stroke="#6a3e22"
        stroke-width="2"
        stroke-linejoin="round"
      />
    }
  </g>
}

view Parasol(color: Literal) {
  <g transform="rotate(10)">
    <path d="M0 0V-94" stroke="#6a3e22" stroke-width="2.5"/>
    <path d="M-44-68Q-30-90 0-90T44-68q-11-5-22 0q-11-5-22 0q-11-5-22 0q-11-5-22 0Z" fill={color}/>
    <path
      d="M0-90Q-16-84-22-68q11-5 22 0ZM0-90Q16-84 22-68q11-5 22 0Q30-90 0-90Z"
      fill="#d9553f"
      opacity="0.75"
    />
  </g>
}
