// The far bank. It has gardens to the west, then the town, and then the kilns and the temple.

type Landmark =
  | orchard
  | beds
  | house(wall: Literal, roof: Literal)
  | shop(awning: Literal)
  | kiln
  | temple

// There's one for each column of the canal, and three more beyond each end.
const landmarks: List<Landmark> = [
  :beds, :orchard, :beds, :orchard, :beds, :orchard, :house("#b9814f", "#a98b4a"), :shop("#3d8a55"),
  :house("#5f9ea8", "#b5482f"), :shop("#e2a12f"), :house("#a8693e", "#6f4a3a"), :shop("#d63c34"),
  :house("#e0bd73", "#b5482f"), :shop("#2f6fc1"), :house("#c98571", "#4f7a72"), :kiln,
  :house("#a8693e", "#b5482f"), :orchard, :temple, :orchard, :beds, :orchard,
]

pub view Bank() {
  for n in 0..landmarks.size {
    <g transform="translate({n * 240 - 720} 0)">
      <Palm lean={(n * 7) % 19 - 9} drop={(n * 23) % 50}/>
      <path d="M8-10q-6-44 28-40q14-32 44-12q36-8 38 22q18 6 12 30Z" fill="#4f9460"/>
      <path d="M-1-24q60-8 121 0t121 0V0H-1Z" fill="#7fb262"/>
      <path d="M-1-6q60-5 121 0t121 0V5H-1Z" fill="#7d6444"/>
    </g>
  }
  for n, landmark in landmarks key n {
    <g transform="translate({n * 240 - 600} 0)">
      match landmark {
        :orchard => <Orchard/>
        :beds => <Beds/>
        :house(wall, roof) => <House wall={wall} roof={roof}/>
        :shop(awning) => <Shop awning={awning}/>
        :kiln => <Kiln/>
        :temple => <Temple/>
      }
    </g>
  }
}

view Palm(lean: Int, drop: Int) {
  <g transform="rotate({lean})">
    <path d="M0-10Q-12-100 0 {drop - 200}" fill="none" stroke="#98795a" stroke-width="8"/>
    <g transform="translate(0 {drop - 200})">
      for side in [-1, 1] {
        <path
          transform="scale({side} 1)"
          d="M0 0Q8-44 40-44Q20-26 0 0Q38-38 70-4Q36-14 0 0Q50-8 56 38Q32 8 0 0Z"
          fill="#3f8a58"
        />
      }
      <path d="M-6 7h0M6 8h0" stroke="#6b4a2b" stroke-width="11" stroke-linecap="round"/>
    </g>
  </g>
}

view Orchard() {
  for x in [-52, 48] {
    <g transform="translate({x} {x / 12 - 16})">
      <path d="M0 0V-46" stroke="#7a5636" stroke-width="9"/>
      <path
        d="M-30-38Q-58-52-40-78Q-38-108-8-104Q18-120 34-92Q60-76 42-50Q20-28-30-38Z"
        fill="#357a4b"
      />
      <path
        d="M-26-58h0M-18-86h0M6-70h0M16-94h0M30-62h0M2-46h0"
        stroke="#b5dd5a"
        stroke-width="9"
        stroke-linecap="round"
      />
    </g>
  }
}

view Beds() {
  <path d="M-96-62H96M-96-42H96" stroke="#cdb374" stroke-width="3"/>
  for x in -80..=80 by 40 {
    <g transform="translate({x} -12)">
      <path d="M0 0V-66" stroke="#cdb374" stroke-width="4"/>
      <path
        d="M0 0Q-24-6-18-28Q-8-26-5-16Q-12-36 0-44Q12-36 5-16Q8-26 18-28Q24-6 0 0Z"
        fill="#35804a"
      />
      <path
        d="M-11-18v6M1-30v6M11-16v6"
        stroke="#e4472f"
        stroke-width="3.5"
        stroke-linecap="round"
      />
    </g>
  }
}

view Stilts(reflected: Literal) {
  <path
    d="M-72 15H72M-54 23H58"
    stroke={reflected}
    stroke-width="5"
    stroke-linecap="round"
    opacity="0.3"
  />
  <path d="M-78-32V10M-28-32V10M28-32V10M78-32V10M-92-32H92" stroke="#5f3f28" stroke-width="7"/>
}

view House(wall: Literal, roof: Literal) {
  <path d="M-70-34V-112L0-170L70-112V-34Z" fill={wall}/>
  <path d="M-70-50H70M-70-66H70M-70-82H70M-70-98H70M-66-114H66" stroke="#0002"/>
  <path
    d="M-52-96h30v30h-30ZM14-96h32v62H14ZM0-148l14 20h-28Z"
    fill="#4a3226"
    stroke="#f3dfb4"
    stroke-width="2.5"
  />
  <path d="M-98-100Q-38-130 0-194Q38-130 98-100L72-98Q30-122 0-164Q-30-122-72-98Z" fill={roof}/>
  <path d="M-50-65h0M-38-67h0M-25-65h0" stroke="#ee6f9f" stroke-width="11" stroke-linecap="round"/>
  <Stilts reflected={wall}/>
}

view Shop(awning: Literal) {
  <path d="M-82-34V-130H82V-34Z" fill="#a9743f"/>
  <path d="M-70-54V-108H70V-54Z" fill="#54382a"/>
  <path d="M-96-126-66-160H66L96-126Z" fill="#86807c"/>
  <path d="M-90-115H90" stroke="#fff3dc" stroke-width="24"/>
  <path d="M-90-115H90" stroke={awning} stroke-width="24" stroke-dasharray="20"/>
  <path d="M-46-90v3M0-90v3M46-90v3" stroke="#f4693f" stroke-width="15" stroke-linecap="round"/>
  <path d="M-60-61H62" stroke="#d9b877" stroke-width="14" stroke-dasharray="14 5 22 8"/>
  <Stilts reflected={awning}/>
}

view Kiln() {
  <path
    d="M22-150q-14-14 0-28t2-30"
    fill="none"
    stroke="#fff"
    stroke-width="12"
    stroke-linecap="round"
    opacity="0.45"
  />
  <path d="M-76-12Q-74-104 8-96L12-140H32L38-70Q52-44 50-12Z" fill="#b3643f"/>
  <path
    d="M-66-40H44M-56-62H36M-36-82H30"
    stroke="#8b4a2e"
    stroke-width="3"
    stroke-dasharray="16 7"
  />
  <path d="M-34-12Q-34-54-14-54T6-12Z" fill="#46261a"/>
  <path d="M-26-12Q-26-28-14-40Q-2-28-2-12Z" fill="#f8a53a"/>
  <path d="M64-10Q52-30 66-38H80Q94-30 82-10Z" fill="#8b5a3c"/>
}

view Temple() {
  <path d="M44-14V-60L58-70Q56-122 78-134L86-226L94-134Q116-122 114-70L128-60V-14Z" fill="#eebc45"/>
  <path d="M-104-10V-24H-90V-90H50V-24H64V-10Z" fill="#fbf3e0"/>
  <path d="M-70-72h16v32h-16ZM-32-76h24v52h-24ZM14-72h16v32H14Z" fill="#a83a2b"/>
  <path
    d="M-116-100l6 14H70l6-14l-10 6L34-122H-74L-106-94ZM-88-134l6 14H42l6-14l-10 6Q-2-150-20-190v-14v14Q-38-150-78-128Z"
    fill="#d2552e"
    stroke="#f3c64f"
    stroke-width="4"
    stroke-linejoin="round"
  />
}
