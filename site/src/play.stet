// This tab's visit, what follows from it, and the moves that change it. The running clock is in
// playback.stet, and what's saved is in shelf.stet. Whether a dialog is open is kept by the file
// that draws it: app.stet, album.stet or field_notes.stet.
import ./clock { Time }
import ./found_out
import ./game { Step, step_toward }
import ./landmarks
import ./morning { Beat }
import ./note_keeping
import ./notes { Notes }
import ./playback
import ./postcards { Postcard }
import ./pressed_meeting
import ./shelf
import ./things { Thing }
import ./visit { Visit }

pub live book = shelf.book

// Each tab keeps its own visit, so that another tab can't change the morning under the camera.
var visit = Visit(@book)
pub var is_guided = @book.postcards.is_empty()

pub live day = @visit.day
pub live game = @visit.game
pub live found = @visit.found
pub live camera = @game.ride
pub live quest_step = if @is_guided and @found is none { @game.next_step() } else { none }
pub live themes_left = @book.themes_left(@day)
pub live outlook = @visit.outlook(@book)
pub live reachable = @visit.reachable

// This is apart from `noted`, so that the scrapbook isn't gone through again in every frame.
live saved_as_ridden = note_keeping.saved_as_ridden(@day)

pub live noted = Notes {
  morning: @camera.morning,
  ridden: Thing.all.filter(thing => @visit.ridden.has(thing) or @saved_as_ridden.has(thing)),
}

// The way reads only these and the notes, so that it isn't searched for again in every frame.
live riding = @camera.thing
pub live destination = @visit.destination
pub live lead_way = if @destination is some(thing) { @noted.way(@riding, thing) } else { none }

// The button to light. There's never a lead while the quest's way is being shown.
pub live hint: Step? = if @lead_way is some([next, ..]) {
  step_toward(@camera, next)
} else {
  @quest_step
}

// This leaves a running clock running, so the controls go through playback.stet.
pub fn seek(time: Time) {
  if @visit.seek(time) is some(postcard) { celebrate(postcard) }
}

fn celebrate(postcard: Postcard) {
  var pasted = copy @book
  pasted.paste(postcard)
  shelf.add(pasted)
  landmarks.scroll_sidebar_to_top()
  found_out.announce(postcard.solution)
}

pub fn hop(onto: Thing) {
  if not @camera.is_meeting(onto) { return }
  playback.pause()
  if @visit.hop(onto) is some(postcard) { celebrate(postcard) }
  note_keeping.save(@day, @noted.ridden, @reachable)
  playback.glide()
}

pub fn go_to_meeting(thing: Thing, beat: Beat) {
  playback.pause()
  if pressed_meeting.go_to_meeting(edit @visit, @noted.ridden, thing, beat) is some(postcard) {
    celebrate(postcard)
  }

  note_keeping.save(@day, @noted.ridden, @reachable)
}

pub fn set_guided(wanted: Bool) {
  @is_guided = wanted
  if wanted { stop_leading() }
}

pub fn lead_to(thing: Thing) {
  @is_guided = false
  @visit.lead_to(thing)
}

pub fn stop_leading() { @visit.lead_to(none) }

pub fn next_quest() {
  @visit.next_quest(@book)
  begin_quest()
}

pub fn next_morning() {
  var turned = copy @book
  turned.turn_past(@day)
  shelf.add(turned)
  @visit = Visit(@book)
  begin_quest()
}

fn begin_quest() {
  playback.pause()
  @is_guided = false
  found_out.take_back()
  landmarks.scroll_sidebar_to_top()
}
