// What moves by itself: the clock while it's running, and the picture just after a hop.
import ./clock { Direction, Time }
import ./play
import ./trip { Trip }

// The clock runs for as long as there's a trip.
var trip: Trip? = none

pub live heading = @trip.map(it => it.direction(play.camera.time))

task run_clock {
  run while @trip is not none

  var last_frame = await Window.next_frame()
  loop {
    now = await Window.next_frame()
    current = copy @trip else return

    // A hidden tab gets no frames, so a long gap counts as a short one.
    time = current.advance(play.camera, min(now - last_frame, 100.0))
    last_frame = now
    if time == current.to { pause() }
    play.seek(time)
  }
}

pub fn pause() { @trip = none }

pub fn scrub(time: Time) {
  pause()
  play.seek(time)
}

fn set_out(to: Time, is_rushed: Bool) {
  if Window.matches_media("(prefers-reduced-motion: reduce)") {
    scrub(to)
  } else {
    @trip = Trip { to, is_rushed }
  }
}

// Runs the clock to the thing's next handover, or pauses it if it's already running that way.
pub fn toggle(direction: Direction) {
  if @heading == direction {
    pause()
  } else {
    set_out(play.camera.next_stop(direction), is_rushed: false)
  }
}

pub fn rush_to(time: Time) { set_out(time, is_rushed: true) }

// While this runs, the picture slides over to the new thing, where otherwise it would cut.
pub action glide() {
  restart if running

  await sleep(350ms)
}
