// The morning as a slider, with a mark above it for each time that the camera's thing changes
// hands.
import ./art/thing { Badge }
import ./clock { Time, middle_of }
import ./morning { Beat }
import ./play

fn percent(time: Time) -> F64 { 100.0 * F64(time) / F64(clock.closing) }

pub view Timeline() {
  <div class="timeline">
    <div class="marks">
      for beat in play.camera.morning.handovers(play.camera.thing) { <Mark beat={beat}/> }
    </div>
    <input
      type="range"
      aria-label="Time"
      aria-valuetext={clock.label(play.camera.time)}
      min="0"
      max={clock.closing}
      step={clock.ticks_per_minute}
      value={play.camera.time}
      on.pointerdown={play.pause()}
      on.keydown.left={event.stop_propagation()}
      on.keydown.right={event.stop_propagation()}
      on.input={play.scrub(value)}
    />
    <div class="hours" aria-hidden="true">
      for time in 0..=clock.closing by 60 * clock.ticks_per_minute {
        <span>{clock.label(time)}</span>
      }
    </div>
  </div>
}

view Mark(beat: Beat) {
  live time = middle_of(beat)
  live others = play.camera.morning.met_by(beat, play.camera.thing)
  live company = if @others.is_empty() {
    "changes hands alone"
  } else {
    "meets the " + @others.map(other => other.title).join(", the ")
  }

  <button
    class="mark plain"
    class.alone={@others.is_empty()}
    class.hinted={play.hint is some(:go_to(hop)) and hop.beat == beat}
    style.left="{percent(@time)}%"
    aria-label="Go to {clock.label(@time)}"
    class.current={play.camera.handover() == beat}
    data-tip="{clock.label(@time)}: {@company}"
    on.click={play.rush_to(@time)}
  >
    for other in @others { <Badge thing={other}/> }
  </button>
}
