// The page's state, and everything that changes it.
import ./clock { Direction, Time, middle_of }
import ./game { Game }
import ./market
import ./ride { Ride }
import ./things { Thing }
import ./trip { Trip }

pub var game = Game(first_noodles(1))
var trip: Trip? = none

pub live camera = @game.ride
pub live heading = @trip.map(it => it.direction(@camera.time))

// A morning begins on the first bowl of noodles, just as it's being served.
fn first_noodles(day: Int) -> Ride {
  morning = market.simulate(day)
  bowls = Thing.all.filter(thing => thing.kind == :bowl)
  servings =
    bowls.filter_map(bowl => morning.handovers(bowl).get(1).map(beat => (bowl, middle_of(beat))))
  (bowl, time) = servings.min_by(serving => serving.1) else (bowls[0], 0)
  Ride(Frozen.of(morning), bowl, time)
}

task run_clock {
  run while @trip is not none

  var last_frame = await Window.next_frame()
  loop {
    now = await Window.next_frame()
    current = copy @trip else return

    // A hidden tab gets no frames, so a long gap counts as a short one.
    time = current.advance(@camera, min(now - last_frame, 100.0))
    last_frame = now
    if time == current.to { pause() }
    show(time)
  }
}

fn show(time: Time) { @game.seek(time) }

pub fn pause() { @trip = none }

pub fn scrub(time: Time) {
  pause()
  show(time)
}

fn set_out(to: Time, is_rushed: Bool) {
  if Window.matches_media("(prefers-reduced-motion: reduce)") {
    scrub(to)
  } else {
    @trip = Trip { to, is_rushed }
  }
}

// Runs the clock to the thing's next handover, or pauses it if it's already running that way.
pub fn toggle(direction: Direction) {
  if @heading == direction {
    pause()
  } else {
    set_out(@camera.next_stop(direction), is_rushed: false)
  }
}

pub fn rush_to(time: Time) { set_out(time, is_rushed: true) }

pub fn hop(onto: Thing) {
  if not @camera.is_meeting(onto) { return }
  pause()
  @game.hop(onto)
  glide()
}

// While this runs, the picture slides over to the new thing, where otherwise it would cut.
pub action glide() {
  restart if running

  await sleep(350ms)
}
