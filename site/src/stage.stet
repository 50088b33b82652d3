// The view from the camera.
import ./art/bank { Bank }
import ./art/boat { Sampan }
import ./art/sky { Sky, daylight }
import ./art/thing { Picture }
import ./art/water { Water }
import ./clock
import ./geometry { Point }
import ./landmarks { Landmark }
import ./ride { Ride }
import ./scene { Prop, Scene }
import ./things { Thing }
import ./words

// A boat that's further off than this is out of the picture, and isn't worth drawing.
const sight = 820.0

pub view Stage(ride: Ride, is_gliding: Bool, on.hop: Thing) {
  // A picture that went by the real clock, or by chance, wouldn't rewind.
  claim never uses Clock
  claim never uses Window.next_frame
  claim never uses Random

  live seen = Scene(ride)

  <div class="stage" id={Landmark.stage.name} class.gliding={is_gliding}>
    <svg
      viewBox="-660 -300 1320 600"
      preserveAspectRatio="xMidYMid slice"
      role="img"
      aria-label="The market, as seen from the {ride.thing.title}"
    >
      <g
        class="camera"
        transform="scale({@seen.zoom.to_fixed(4)}) translate({(Point {} - @seen.center()).pair()})"
      >
        <Sky time={ride.time} across={@seen.focus.x}/>
        <Water time={ride.time}/>
        <Bank/>
        for boat in @seen.boats {
          <g class="boat" data-person={boat.person.name} transform="translate({boat.at.pair()})">
            if (boat.at.x - @seen.focus.x).abs() < sight { <Sampan boat={boat} time={ride.time}/> }
          </g>
          for prop in boat.cargo { <Placed prop={prop}/> }
        }
        for prop in @seen.passing { <Placed prop={prop}/> }

        // Her own meeting comes last, since a trade in the next lane can be piled up in its place.
        <circle
          class="halo"
          transform="translate({@seen.focus.pair()})"
          r="20"
          class.in-hand={ride.handover() is not none}
        />
        for prop in @seen.meeting {
          // The dock has a button for each hop, which serves the keyboard.
          <g role="presentation" on.click={on.hop(prop.thing)}>
            <Placed prop={prop} is_in_reach={ride.is_meeting(prop.thing)}/>
          </g>
        }
        <Speech ride={ride} seen={@seen}/>
      </g>
      <rect
        class="dawn-light"
        x="-660"
        y="-300"
        width="1320"
        height="600"
        opacity={max(0.13 - 0.4 * daylight(ride.time), 0.0).to_fixed(3)}
      />
    </svg>
    <p class="clock">{clock.label(ride.time)}</p>
  </div>
}

view Placed(prop: Prop, is_in_reach: Bool = false) {
  <g
    class="thing"
    class.in-reach={is_in_reach}
    data-thing={prop.thing.name}
    transform="translate({prop.at.pair()})"
  >
    if is_in_reach { <circle class="target" r="17"/> }
    <Picture thing={prop.thing} is_full={prop.is_full}/>
  </g>
}

view Speech(ride: Ride, seen: Scene) {
  line = words.speech(ride) else return
  giver = ride.morning.giver(clock.beat_at(ride.time), ride.thing)
  boat = seen.boats.first_where(it => it.person == giver) else panic("a scene has every boat")

  // The texts are fitted to these widths, so that the bubble suits them in any font.
  width = F64(line.size) * 6.0
  name_width = F64(giver.title.size) * 6.8
  middle = boat.reach * width / 4.0

  <g
    class="speech"
    transform="translate({(boat.at + Point { x: boat.reach * 62.0, y: -158.0 }).pair()})"
  >
    <path d="M-9 12 0 54 9 12Z"/>
    <rect x={-name_width / 2.0 - 9.0} y="-16" width={name_width + 18.0} height="24" rx="8"/>
    <rect x={middle - width / 2.0 - 14.0} y="-4" width={width + 28.0} height="22" rx="11"/>
    <text class="speaker" y="-3.5" textLength={name_width} lengthAdjust="spacingAndGlyphs">
      {giver.title}
    </text>
    <text x={middle} y="11.5" textLength={width} lengthAdjust="spacingAndGlyphs">{line}</text>
  </g>
}
