// The pictures of things. Each is about 30 units across, and centered on the origin.
import ../things { Thing }

pub view Picture(thing: Thing, is_full: Bool) {
  <g
    fill={thing.color}
    stroke="#3b2417"
    stroke-width="1.3"
    stroke-linejoin="round"
    stroke-linecap="round"
  >
    match thing.kind {
      :bowl => <Bowl is_full={is_full}/>
      :lime => <Lime/>
      :chili => <Chili/>
      :basil => <Basil/>
      :coin => <Coin/>
      :rumor => <Rumor/>
      :flower => <Lotus/>
      :drink => <Glass is_full={is_full}/>
    }
  </g>
}

// A picture to go beside the thing's name.
pub view Badge(thing: Thing) {
  <svg class="thing-badge" viewBox="-20 -22 40 40" aria-hidden="true">
    <Picture thing={thing} is_full={true}/>
  </svg>
}

view Bowl(is_full: Bool) {
  if is_full {
    <g class="noodles">
      <path d="M2-8 17-20M5-7 19-16" stroke-width="1.8"/>
      <path d="M-15-4Q-13-14-4-13Q2-17 8-12Q14-11 15-4Z" fill="#fbe3a0"/>
      <path d="M-10-5q2-7 7-4M-4-5q3-9 8-4M3-5q4-6 8-1" fill="none" stroke="#d9a441"/>
    </g>
  } else {
    <ellipse cy="-4" rx="17" ry="3.5" fill="#fff8e8"/>
  }
  <path d="M-17-4Q0 1 17-4Q16 8 7 11V14H-7V11Q-16 8-17-4Z"/>
  <path d="M-12 3q3 4 6 1t6 1t6-1t6-1" fill="none" stroke="#fff8e8"/>
}

view Lime() {
  <path d="M-13 3Q-12-9 0-9Q10-9 12-2L14 0L12 3Q11 13-1 13Q-11 13-13 3Z"/>
  <path d="M0-9Q2-17 11-15Q9-7 0-9Z" fill="#2f7d32"/>
  <path d="M-8 1Q-7-4-3-5" fill="none" stroke="#fff" stroke-width="2" opacity="0.7"/>
}

view Chili() {
  <path d="M4-9Q13-10 12-1Q9 14-14 12Q3 6 4-9Z"/>
  <path d="M3-8Q8-5 12-7Q11-12 8-11Q8-15 4-16Q7-13 6-11Q4-11 3-8Z" fill="#3f8f3a"/>
  <path d="M8-2Q7 3 3 6" fill="none" stroke="#fff" opacity="0.6"/>
}

view Basil() {
  <path d="M0 14V0" stroke-width="2"/>
  <path d="M0 8Q-13 11-14-3Q-2-4 0 8ZM0 8Q13 11 14-3Q2-4 0 8ZM0 2Q-11-6 0-16Q11-6 0 2Z"/>
  <path d="M0-1V-10M-3 6-9 1M3 6 9 1" stroke="#fff" opacity="0.5"/>
}

view Coin() {
  <circle cy="2" r="11.5"/>
  <circle cy="2" r="8" fill="none" stroke="#fff" stroke-dasharray="1 2.6" opacity="0.8"/>
  <circle cy="2" r="2.6" fill="#3b2417"/>
}

view Rumor() {
  <path d="M-6-11H6A9 9 0 0 1 6 7H0L-8 14L-6 7A9 9 0 0 1-6-11Z"/>
  <path d="M-6-2h0M0-2h0M6-2h0" stroke="#fff" stroke-width="3.6"/>
}

view Lotus() {
  <path d="M0 11Q-14 2-10-10Q0-6 0 11ZM0 11Q14 2 10-10Q0-6 0 11Z"/>
  <path d="M0 11Q-11-2 0-15Q11-2 0 11Z"/>
  <path d="M0 12Q-13 13-16 0Q-5 0 0 12ZM0 12Q13 13 16 0Q5 0 0 12Z"/>
}

view Glass(is_full: Bool) {
  <path d="M-9-11H9L7 14H-7Z" fill="#e3f3f3"/>
  if is_full {
    <path d="M-8.5-5H8.5L7 14H-7Z"/>
    <path d="M-4 0h3v3h-3ZM1 5h3v3h-3Z" fill="#fff" stroke="none" opacity="0.6"/>
  }
  <path d="M2-5 4-16 10-18" fill="none" stroke="#dc2f24" stroke-width="2"/>
}
