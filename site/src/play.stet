// The page's state, and everything that changes it.
import ./clock { Time }
import ./found_out
import ./game { Step, reachable_on, step_toward }
import ./landmarks
import ./morning { Beat }
import ./notes { Notes }
import ./playback
import ./postcards { Postcard }
import ./pressed_meeting
import ./shelf
import ./things { Thing }
import ./visit { Visit }

pub live book = shelf.book

// Each tab keeps its own visit, so that another tab can't change the morning under the camera.
var visit = Visit(@book)
pub var is_guided = @book.postcards.is_empty()

pub live day = @visit.day
pub live game = @visit.game
pub live found = @visit.found
pub live camera = @game.ride
pub live quest_step = if @is_guided and @found is none { @game.next_step() } else { none }
pub live themes_left = @book.themes_left(@day)
pub live outlook = @visit.outlook(@book)
pub live reachable = @visit.reachable

// In an older scrapbook, the postcards' journeys are all that tells what was ridden.
live ridden_before =
  @book.things_ridden(@day) + Thing.all.filter(thing => shelf.log.has_ridden(@day, thing))

pub live ridden = Thing.all.filter(thing => @visit.ridden.has(thing) or @ridden_before.has(thing))
pub live noted = Notes { morning: @camera.morning, ridden: @ridden }
pub live seals = shelf.log.seals()

// The way reads only these and the notes, so that it isn't searched for again in every frame.
live riding = @camera.thing
pub live destination = @visit.destination
pub live lead_way = if @destination is some(thing) { @noted.way(@riding, thing) } else { none }

// The button to light. There's never a lead while the quest's way is being shown.
pub live hint: Step? = if @lead_way is some([next, ..]) {
  step_toward(@camera, next)
} else {
  @quest_step
}

// This leaves a running clock running, so the controls go through playback.stet.
pub fn seek(time: Time) {
  if @visit.seek(time) is some(postcard) { celebrate(postcard) }
}

fn celebrate(postcard: Postcard) {
  var pasted = copy @book
  pasted.paste(postcard)
  shelf.add(pasted)
  landmarks.scroll_sidebar_to_top()
  found_out.announce(postcard.solution)
}

pub fn hop(onto: Thing) {
  if not @camera.is_meeting(onto) { return }
  playback.pause()
  if @visit.hop(onto) is some(postcard) { celebrate(postcard) }
  keep_notes()
  playback.glide()
}

pub fn go_to_meeting(thing: Thing, beat: Beat) {
  playback.pause()
  if pressed_meeting.go_to_meeting(edit @visit, @ridden, thing, beat) is some(postcard) {
    celebrate(postcard)
  }

  keep_notes()
}

fn keep_notes() {
  if @ridden.all(thing => shelf.log.has_ridden(@day, thing)) { return }
  shelf.add_to_log(@day, @ridden, @reachable)
}

// The journeys in an older scrapbook may have earned seals by themselves. Finding out takes a
// simulation of each morning, so it's done once, and the page is free between mornings.
pub action log_older_journeys() {
  skip if running

  for earlier in Set.of(@book.postcards.map(postcard => postcard.day)) {
    things = @book.things_ridden(earlier)
    if things.all(thing => shelf.log.has_ridden(earlier, thing)) { continue }
    await sleep(50ms)
    shelf.add_to_log(earlier, things, reachable_on(earlier))
  }
}

pub fn set_guided(wanted: Bool) {
  @is_guided = wanted
  if wanted { stop_leading() }
}

pub fn lead_to(thing: Thing) {
  @is_guided = false
  @visit.lead_to(thing)
}

pub fn stop_leading() { @visit.lead_to(none) }

pub fn next_quest() {
  @visit.next_quest(@book)
  begin_quest()
}

pub fn next_morning() {
  var turned = copy @book
  turned.turn_past(@day)
  shelf.add(turned)
  @visit = Visit(@book)
  begin_quest()
}

fn begin_quest() {
  playback.pause()
  @is_guided = false
  found_out.take_back()
  landmarks.scroll_sidebar_to_top()
}
