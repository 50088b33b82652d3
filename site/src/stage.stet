// The view from the camera.
import ./art/bank { Bank }
import ./art/boat { Sampan }
import ./art/sky { Sky, daylight }
import ./art/water { Water }
import ./art/thing { Picture }
import ./geometry { Point }
import ./ride { Ride }
import ./scene { Prop, Scene }

pub view Stage(ride: Ride) {
  live seen = Scene(ride)

  <svg
    class="stage"
    viewBox="-500 -340 1000 640"
    preserveAspectRatio="xMidYMid slice"
    role="img"
    aria-label="The market, as seen from the {ride.thing.title}"
  >
    <g
      class="camera"
      transform="scale({@seen.zoom.to_fixed(4)}) translate({(Point {} - @seen.focus).pair()})"
    >
      <Sky time={ride.time} across={@seen.focus.x}/>
      <Water time={ride.time}/>
      <Bank/>
      for boat in @seen.boats {
        <g class="boat" data-person={boat.person.name} transform="translate({boat.at.pair()})">
          <Sampan boat={boat} time={ride.time}/>
        </g>
        for prop in boat.cargo { <Placed prop={prop}/> }
      }
      <circle class="halo" transform="translate({@seen.focus.pair()})" r="22"/>
      for prop in @seen.passing { <Placed prop={prop}/> }
    </g>
    <rect
      class="dawn-light"
      x="-500"
      y="-340"
      width="1000"
      height="640"
      opacity={max(0.2 - 0.5 * daylight(ride.time), 0.0).to_fixed(3)}
    />
  </svg>
}

view Placed(prop: Prop) {
  <g class="thing" data-thing={prop.thing.name} transform="translate({prop.at.pair()})">
    <Picture thing={prop.thing} is_full={prop.is_full}/>
  </g>
}
