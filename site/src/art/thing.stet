// The pictures of things. Each is about 30 units across, and centered on the origin.
import ../things { Thing }

pub view Picture(thing: Thing, is_full: Bool) {
  <g
    fill={thing.color}
    stroke="#3b2417"
    stroke-width="1.3"
    stroke-linejoin="round"
    stroke-linecap="round"
  >
    match thing.kind {
      :bowl => <Bowl is_full={is_full}/>
      :lime => <Lime/>
      :chili => <Chili/>
      :basil => <Basil/>
      :coin => <Coin coin={thing}/>
      :rumor => <Rumor/>
      :flower => <Lotus/>
      :drink => <Glass is_full={is_full}/>
    }
  </g>
}

// A picture to go beside the thing's name.
pub view Badge(thing: Thing) {
  <svg class="thing-badge" viewBox="-20 -22 40 40" aria-hidden="true">
    <Picture thing={thing} is_full={true}/>
  </svg>
}

view Bowl(is_full: Bool) {
  if is_full {
    <g class="noodles">
      <path d="M2-8 17-20M5-7 19-16" stroke-width="1.8"/>
      <path d="M-15-4Q-13-14-4-13Q2-17 8-12Q14-11 15-4Z" fill="#fbe3a0"/>
      <path d="M-10-5q2-7 7-4M-4-5q3-9 8-4M3-5q4-6 8-1" fill="none" stroke="#d9a441"/>
    </g>
  } else {
    <ellipse cy="-4" rx="17" ry="3.5" fill="#fff8e8"/>
  }
  <path d="M-17-4Q0 1 17-4Q16 8 7 11V14H-7V11Q-16 8-17-4Z"/>
  <path d="M-12 3q3 4 6 1t6 1t6-1t6-1" fill="none" stroke="#fff8e8"/>
}

view Lime() {
  <path d="M-13 3Q-12-9 0-9Q10-9 12-2L14 0L12 3Q11 13-1 13Q-11 13-13 3Z"/>
  <path d="M0-9Q2-17 11-15Q9-7 0-9Z" fill="#2f7d32"/>
  <path d="M-8 1Q-7-4-3-5" fill="none" stroke="#fff" stroke-width="2" opacity="0.7"/>
}

view Chili() {
  <path d="M4-9Q13-10 12-1Q9 14-14 12Q3 6 4-9Z"/>
  <path d="M3-8Q8-5 12-7Q11-12 8-11Q8-15 4-16Q7-13 6-11Q4-11 3-8Z" fill="#3f8f3a"/>
  <path d="M8-2Q7 3 3 6" fill="none" stroke="#fff" opacity="0.6"/>
}

view Basil() {
  <path d="M0 14V0" stroke-width="2"/>
  <path d="M0 8Q-13 11-14-3Q-2-4 0 8ZM0 8Q13 11 14-3Q2-4 0 8ZM0 2Q-11-6 0-16Q11-6 0 2Z"/>
  <path d="M0-1V-10M-3 6-9 1M3 6 9 1" stroke="#fff" opacity="0.5"/>
}

// Colors alone can't tell twelve coins apart on a mark, where another thing may cover half of one.
view Coin(coin: Thing) {
  <g transform="translate(0 1)">
    <path d={outline(coin)}/>
    <path d={outline(coin)} transform="scale(0.78)" fill="none" stroke="#fff" opacity="0.6"/>
    <path
      d={emblem(coin)}
      fill={if coin == :sooty_coin { "#fff8e8" } else { "#3b2417" }}
      stroke="none"
    />
  </g>
}

table outline(coin: Thing) -> Str? {
  :gold_coin    => "M0-14 4-9 10-10 9-4 14 0 9 4 10 10 4 9 0 14-4 9-10 10-9 4-14 0-9-4-10-10-4-9Z"
  :silver_coin  => "M-12 0A12 12 0 0 1 12 0A12 12 0 0 1-12 0Z"
  :copper_coin  => "M-13 0-7-11H7L13 0 7 11H-7Z"
  :brass_coin   => "M0-14Q9-9 14 0Q9 9 0 14Q-9 9-14 0Q-9-9 0-14Z"
  :bronze_coin  => "M0-13 13-4 8 11H-8L-13-4Z"
  :tin_coin     => "M-9-11H9L11-9V9L9 11H-9L-11 9V-9Z"
  :mossy_coin   => "M-6-6A6 7 0 1 1 6-6A7 6 0 1 1 6 6A6 7 0 1 1-6 6A7 6 0 1 1-6-6Z"
  :sooty_coin   => "M0-14Q10-4 14 10Q0 14-14 10Q-10-4 0-14Z"
  :rusty_coin   => "M1-12 3-7 7-7 7-3 12-1A12 12 0 1 1 1-12Z"
  :rosy_coin    => "M0-8C11-20 23 2 0 13C-23 2-11-20 0-8Z"
  :foreign_coin => "M-8-6A8 8 0 0 1 8-6V6A8 8 0 0 1-8 6Z"
  :lucky_coin   => "M-5-12H5L12-5V5L5 12H-5L-12 5V-5Z"
  else          => none
}

table emblem(coin: Thing) -> Str? {
  :gold_coin    => "M-4 0A4 4 0 0 1 4 0A4 4 0 0 1-4 0Z"
  :silver_coin  => "M2-7A7 7 0 1 0 6 4A6 6 0 0 1 2-7Z"
  :copper_coin  => "M-6-4H6V-1H-6ZM-6 1H6V4H-6Z"
  :brass_coin   => "M0-6 4 0 0 6-4 0Z"
  :bronze_coin  => "M-6-3H6L0 7Z"
  :tin_coin     => "M-2-7H2V-2H7V2H2V7H-2V2H-7V-2H-2Z"
  :mossy_coin   => "M-5 5Q-6-6 5-5Q6 6-5 5Z"
  :sooty_coin   => "M0-6Q10 7 0 8Q-10 7 0-6Z"
  :rusty_coin   => "M-1-8-7 2H-2L-2 9 5-1H-1Z"
  :rosy_coin    => "M0-2C5-8 10 1 0 6C-10 1-5-8 0-2Z"
  :foreign_coin => "M-2-9H2V9H-2Z"
  :lucky_coin   => "M0-8 5 7-8-2H8L-5 7Z"
  else          => none
}

view Rumor() {
  <path d="M-6-11H6A9 9 0 0 1 6 7H0L-8 14L-6 7A9 9 0 0 1-6-11Z"/>
  <path d="M-6-2h0M0-2h0M6-2h0" stroke="#fff" stroke-width="3.6"/>
}

view Lotus() {
  <path d="M0 11Q-14 2-10-10Q0-6 0 11ZM0 11Q14 2 10-10Q0-6 0 11Z"/>
  <path d="M0 11Q-11-2 0-15Q11-2 0 11Z"/>
  <path d="M0 12Q-13 13-16 0Q-5 0 0 12ZM0 12Q13 13 16 0Q5 0 0 12Z"/>
}

view Glass(is_full: Bool) {
  <path d="M-9-11H9L7 14H-7Z" fill="#e3f3f3"/>
  if is_full {
    <path d="M-8.5-5H8.5L7 14H-7Z"/>
    <path d="M-4 0h3v3h-3ZM1 5h3v3h-3Z" fill="#fff" stroke="none" opacity="0.6"/>
  }
  <path d="M2-5 4-16 10-18" fill="none" stroke="#dc2f24" stroke-width="2"/>
}
