// The page's state, and everything that changes it.
import ./clock { Direction, Time }
import ./game { Game, first_noodles }
import ./postcards { Postcard }
import ./quests { Theme }
import ./things { Thing }
import ./trip { Trip }

pub var day = 1
pub var game = open_morning(1)
pub var is_guided = true
var kept: List<Postcard> = []
var trip: Trip? = none

// The answer to the current quest stays here once it's been reached, wherever the camera goes next.
pub var found: Postcard? = none

pub live camera = @game.ride
pub live hint = if @is_guided and @found is none { @game.next_step() } else { none }
live today = @kept.filter(postcard => postcard.day == @day)

pub live themes_left =
  Theme.all.filter(theme => not @today.any(postcard => postcard.theme == theme))

pub live heading = @trip.map(it => it.direction(@camera.time))

fn open_morning(number: Int) -> Game {
  var fresh = Game(first_noodles(number))
  fresh.set_quest(Theme.all, [])
  fresh
}

task run_clock {
  run while @trip is not none

  var last_frame = await Window.next_frame()
  loop {
    now = await Window.next_frame()
    current = copy @trip else return

    // A hidden tab gets no frames, so a long gap counts as a short one.
    time = current.advance(@camera, min(now - last_frame, 100.0))
    last_frame = now
    if time == current.to { pause() }
    show(time)
  }
}

fn show(time: Time) {
  @game.seek(time)
  look_for_answer()
}

fn look_for_answer() {
  if @found is not none { return }
  postcard = postcards.earned(@game, @day) else return
  @kept.push(postcard)
  @found = postcard
}

pub fn pause() { @trip = none }

pub fn scrub(time: Time) {
  pause()
  show(time)
}

fn set_out(to: Time, is_rushed: Bool) {
  if Window.matches_media("(prefers-reduced-motion: reduce)") {
    scrub(to)
  } else {
    @trip = Trip { to, is_rushed }
  }
}

// Runs the clock to the thing's next handover, or pauses it if it's already running that way.
pub fn toggle(direction: Direction) {
  if @heading == direction {
    pause()
  } else {
    set_out(@camera.next_stop(direction), is_rushed: false)
  }
}

pub fn rush_to(time: Time) { set_out(time, is_rushed: true) }

pub fn hop(onto: Thing) {
  if not @camera.is_meeting(onto) { return }
  pause()
  @game.hop(onto)
  look_for_answer()
  glide()
}

// While this runs, the picture slides over to the new thing, where otherwise it would cut.
pub action glide() {
  restart if running

  await sleep(350ms)
}

pub fn set_guided(wanted: Bool) { @is_guided = wanted }

pub fn next_quest() {
  @game.set_quest(@themes_left, @today.map(postcard => postcard.thing))
  begin_quest()
}

pub fn next_morning() {
  @day += 1
  @game = open_morning(@day)
  begin_quest()
}

fn begin_quest() {
  pause()
  @found = none
  @is_guided = false
}
