// The morning as a slider, with a mark above it for each time that the camera's thing changes
// hands.
import page
import ./art/thing { Badge }
import ./clock { Time, middle_of }
import ./morning { Beat }
import ./play
import ./playback
import ./ride { Ride }
import ./spacing { Span }

const mark_width = 28
const empty_mark_width = 16

// A mark's place right above its time. The row reaches half a mark past each end of the morning.
fn true_place(ride: Ride, beat: Beat, row: Size) -> Span {
  Span {
    middle: mark_width / 2
      + ((row - mark_width) * middle_of(beat) + clock.closing / 2) / clock.closing,
    width: if ride.morning.met_by(beat, ride.thing).is_empty() {
      empty_mark_width
    } else {
      mark_width
    },
  }
}

pub view Timeline() {
  var row: Size = 0
  live beats = play.camera.morning.handovers(play.camera.thing)
  live wanted = @beats.map(beat => true_place(play.camera, beat, @row))
  live places = spacing.spread(@wanted, @row)

  task measure {
    await page.watch_rect(".marks", rect => {
      if rect is some(box) { @row = box.width.round().to_int_clamped() }
    })
  }

  <div class="timeline">
    <div class="marks">
      for n, beat in @beats key beat { <Mark beat={beat} place={@places[n]}/> }
    </div>
    <svg class="stems" aria-hidden="true">
      for n, beat in @beats key beat {
        <path
          class="stem"
          class.current={play.camera.handover() == beat}
          d="M{@places[n].middle} 0v2L{@wanted[n].middle} 15v6"
        />
      }
    </svg>
    <input
      type="range"
      aria-label="Time"
      aria-valuetext={clock.label(play.camera.time)}
      min="0"
      max={clock.closing}
      step={clock.ticks_per_minute}
      value={clock.reading(play.camera.time)}
      on.pointerdown={playback.pause()}
      on.keydown.left={event.stop_propagation()}
      on.keydown.right={event.stop_propagation()}
      on.input={playback.scrub(value)}
    />
    <div class="hours" aria-hidden="true">
      for time in 0..=clock.closing by 60 * clock.ticks_per_minute {
        <span>{clock.label(time)}</span>
      }
    </div>
  </div>
}

view Mark(beat: Beat, place: Span) {
  live time = middle_of(beat)
  live others = play.camera.morning.met_by(beat, play.camera.thing)
  live company = if @others.is_empty() {
    "changes hands alone"
  } else {
    "meets the " + @others.map(other => other.title).join(", the ")
  }

  <button
    class="mark plain"
    class.alone={@others.is_empty()}
    class.hinted={play.hint is some(:go_to(hop)) and hop.beat == beat}
    style.left="{place.left()}px"
    style.--width="{place.width}px"
    style.--badges={@others.size}
    aria-label="Go to {clock.label(@time)}"
    class.current={play.camera.handover() == beat}
    data-tip="{clock.label(@time)}: {@company}"
    on.click={playback.rush_to(@time)}
  >
    for other in @others { <Badge thing={other}/> }
  </button>
}
