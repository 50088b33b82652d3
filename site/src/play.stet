// The page's state, and everything that changes it.
import storage
import widgets/toasts
import ./clock { Direction, Time }
import ./game { Game, first_noodles }
import ./postcards { Postcard }
import ./scrapbook { Scrapbook }
import ./things { Thing }
import ./trip { Trip }

live saved = storage.slot("scrapbook", Scrapbook {})
pub live book = @saved.value

// Each tab keeps its own day, so that another tab can't change the morning under the camera.
pub var day = @saved.value.day
pub var game = open_morning(@saved.value, @saved.value.day)
pub var is_guided = @saved.value.postcards.is_empty()
var trip: Trip? = none

// The answer to the current quest stays here once it's been reached, wherever the camera goes next.
pub var found: Postcard? = none

pub live camera = @game.ride
pub live heading = @trip.map(it => it.direction(@camera.time))
pub live hint = if @is_guided and @found is none { @game.next_step() } else { none }
pub live themes_left = @book.themes_left(@day)

fn open_morning(so_far: Scrapbook, number: Int) -> Game {
  var fresh = Game(first_noodles(number))
  fresh.set_quest(so_far.themes_left(number), so_far.things_ridden(number))
  fresh
}

task run_clock {
  run while @trip is not none

  var last_frame = await Window.next_frame()
  loop {
    now = await Window.next_frame()
    current = copy @trip else return

    // A hidden tab gets no frames, so a long gap counts as a short one.
    time = current.advance(@camera, min(now - last_frame, 100.0))
    last_frame = now
    if time == current.to { pause() }
    show(time)
  }
}

fn show(time: Time) {
  @game.seek(time)
  look_for_answer()
}

fn look_for_answer() {
  if @found is not none { return }
  postcard = postcards.earned(@game, @day) else return
  @saved.change(it => it.paste(postcard))
  @found = postcard

  // On a phone, the quest's note may be scrolled out of sight.
  toasts.show("Found out! {postcard.solution}", kind: :success)
}

pub fn pause() { @trip = none }

pub fn scrub(time: Time) {
  pause()
  show(time)
}

fn set_out(to: Time, is_rushed: Bool) {
  if Window.matches_media("(prefers-reduced-motion: reduce)") {
    scrub(to)
  } else {
    @trip = Trip { to, is_rushed }
  }
}

// Runs the clock to the thing's next handover, or pauses it if it's already running that way.
pub fn toggle(direction: Direction) {
  if @heading == direction {
    pause()
  } else {
    set_out(@camera.next_stop(direction), is_rushed: false)
  }
}

pub fn rush_to(time: Time) { set_out(time, is_rushed: true) }

pub fn hop(onto: Thing) {
  if not @camera.is_meeting(onto) { return }
  pause()
  @game.hop(onto)
  look_for_answer()
  glide()
}

// While this runs, the picture slides over to the new thing, where otherwise it would cut.
pub action glide() {
  restart if running

  await sleep(350ms)
}

pub fn set_guided(wanted: Bool) { @is_guided = wanted }

pub fn next_quest() {
  @game.set_quest(@themes_left, @book.things_ridden(@day))
  begin_quest()
}

pub fn next_morning() {
  tomorrow = max(@day + 1, @book.day)
  @saved.change(it => it.day = tomorrow)
  @day = tomorrow
  @game = open_morning(@book, tomorrow)
  begin_quest()
}

fn begin_quest() {
  pause()
  @found = none
  @is_guided = false
}
