// The sky and the far trees, which slide by more slowly than the bank does.
import ../clock { Time }
import ../geometry { ease }

// How far the morning has got, from 0 at dawn to 1 at closing time.
pub fn daylight(time: Time) -> F64 { F64(time) / F64(clock.closing) }

// `across` is how far along the canal the camera is.
pub view Sky(time: Time, across: F64) {
  <linearGradient id="dawn-sky" x2="0" y2="1">
    <stop offset="0.1" stop-color="#9c8cc4"/>
    <stop offset="0.5" stop-color="#f8ae98"/>
    <stop offset="0.85" stop-color="#ffdb9b"/>
  </linearGradient>
  <linearGradient id="day-sky" x2="0" y2="1">
    <stop offset="0.2" stop-color="#84c9ea"/>
    <stop offset="0.9" stop-color="#eef7e2"/>
  </linearGradient>
  <g transform="translate({across.to_fixed(1)} 0)">
    <rect x="-700" y="-440" width="1400" height="440" fill="url(#dawn-sky)"/>
    <rect
      x="-700"
      y="-440"
      width="1400"
      height="440"
      fill="url(#day-sky)"
      opacity={ease(daylight(time) * 2.2).to_fixed(3)}
    />
    <g transform="translate(170 {(-120.0 - 190.0 * daylight(time)).to_fixed(1)})" fill="#fff6d0">
      <circle r="62" opacity="0.25"/>
      <circle r="44" opacity="0.4"/>
      <circle r="30"/>
    </g>
  </g>
  <g transform="translate({(across * 0.8 + 500.0 * daylight(time)).to_fixed(1)} 0)"><Clouds/></g>
  <g transform="translate({(across * 0.5).to_fixed(1)} 0)"><FarTrees/></g>
}

view Clouds() {
  for n in -3..4 {
    <path
      transform="translate({n * 370} {-215 - (n * 37).floor_mod(80)})"
      d="M0 0q2-20 26-18q10-24 38-14q24-8 34 14q26 0 28 18Z"
      fill="#fff"
      opacity="0.55"
    />
  }
}

view FarTrees() {
  for n in -3..12 {
    <path
      transform="translate({n * 240} {(n * 13).floor_mod(24)})"
      d="M0 0V-80q10-40 48-26q24-42 62-10q36-18 52 16q28-34 56-4q22 0 26 24V0Z"
      fill="#8fb8a0"
    />
  }
}
