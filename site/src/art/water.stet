// The canal, and what lives on it.
import ../clock { Time }

pub view Water(time: Time) {
  <linearGradient id="depth" x2="0" y2="1">
    <stop offset="0" stop-color="#86c4ab"/>
    <stop offset="0.25" stop-color="#47a396"/>
    <stop offset="1" stop-color="#1f6f75"/>
  </linearGradient>
  <rect x="-720" width="5280" height="640" fill="url(#depth)"/>
  <g transform="translate({(14.0 * (F64(time) / 900.0).sin()).to_fixed(1)} 0)"><Ripples/></g>

  // The ducks keep to the edges, where no boat goes.
  for start in [-1300, 100, 1500, 2900] {
    <g transform="translate({(F64(start) + F64(time) / 90.0).to_fixed(1)} 0)">
      <g transform="translate(0 52)"><Ducks/></g>
      <g transform="translate(650 362) scale(1.2)"><Ducks/></g>
    </g>
  }
  <LilyPads/>
}

view Ripples() {
  for n in -3..19 {
    <path
      transform="translate({n * 240} {(n * 29).floor_mod(40)})"
      d="M20 44q10 4 20 0t20 0M150 88q12 4 24 0M60 140q12 5 24 0t24 0M180 190q12 5 24 0t24 0M10 236q14 5 28 0M110 290q14 6 28 0t28 0M190 350q14 6 28 0M30 390q16 6 32 0t32 0"
      fill="none"
      stroke="#dff7ea"
      stroke-opacity="0.3"
      stroke-width="2"
      stroke-linecap="round"
    />
  }
}

view Ducks() {
  for n in 0..4 {
    <g transform="translate({-n * 22} {n % 2 * 3}) scale({if n == 0 { 1.0 } else { 0.55 }})">
      <path d="M13-19l8 2l-8 3Z" fill="#f08122"/>
      <path
        d="M-14-11Q-4-7 4-11A7 7 0 1 1 11-11Q15 0 4 0H-4Q-12 0-14-11Z"
        fill={if n == 0 { "#fffaf0" } else { "#f9dc63" }}
      />
    </g>
  }
}

view LilyPads() {
  for n in -3..19 {
    <path
      transform="translate({n * 240 + (n * 53).floor_mod(110)} {378 + (n * 17).floor_mod(20)})"
      d="M20 0l22-6a27 10 0 1 0 4 9ZM76 22l-16-5a20 8 0 1 1-3 7ZM8 34l14-4a17 7 0 1 0 3 6Z"
      fill="#62b070"
    />
  }
}
