// The steps that the page tests share.
import json
import test_tabs { BrowserTab, becomes_true, css, open_blank_tab }
import ./chains
import ./clock
import ./ride { Ride }
import ./scrapbook { Scrapbook }
import ./things { Thing }

// With reduced motion the clock jumps straight to each stop, which also makes for a quick test.
pub type Motion = ordinary | reduced

// Opens the page in a new tab, after saving `book` if there is one. A window that's as small as a
// phone's has a touch screen, for which the look makes its controls larger.
pub fn open_market(
  book: Scrapbook? = none,
  window: (Int, Int) = (1280, 800),
  motion: Motion = :ordinary,
) -> BrowserTab {
  (width, height) = window
  tab = open_blank_tab()
  if min(width, height) < 500 { tab.add_touch_screen() }
  tab.resize(width, height)
  tab.set_reduced_motion(motion == :reduced)
  if book is some(saved) { tab.store(:local, "scrapbook", json.encode(saved)) }
  tab.visit("/")
  tab.set_frame_rate(10)
  tab
}

// The text of everything that the selector matches.
pub fn shown(tab: BrowserTab, selector: Str) -> Text { tab.texts(css(selector)).join(" | ") }

// Presses a button that runs the clock, and waits until it stops.
pub fn press_and_wait(tab: BrowserTab, button: Str) {
  tab.click(button)
  expect becomes_true(30s, () => not tab.is_visible("Pause"))
}

// Drags the slider to a time such as "6:19".
pub fn go_to(tab: BrowserTab, time: Str) {
  [hour, minute] =
    time.split(':').list().filter_map(part => part.to_int()) else panic("that isn't a time")
  tab.type("Time", "{((hour - 6) * 60 + minute) * 1000}")
}

pub fn hop_at(tab: BrowserTab, time: Str, thing: Str) {
  go_to(tab, time)
  tab.click("Hop onto the {thing}")
}

pub type Control = slider | rewind

// Answers the first morning's first quest at 6:03, where Fon hands the plump lime over.
pub fn trace_the_lime(tab: BrowserTab, using: Control = :slider) {
  tab.click("Hop onto the plump lime")
  match using {
    :slider => go_to(tab, "6:03")
    :rewind => for _ in 0..2 { press_and_wait(tab, "Rewind") }
  }
}

// Hops along a chain of meetings to this thing. `camera` keeps track of where the page's is.
pub fn travel_to(tab: BrowserTab, edit camera: Ride, thing: Thing) {
  chain = chains.find_chain(camera.morning.value, camera.thing, thing, 0)
  for hop in chain else panic("no chain leads there") {
    camera.seek(clock.middle_of(hop.beat))
    expect camera.hop(hop.onto)
    hop_at(tab, clock.label(camera.time), hop.onto.title)
  }
}

// Points at the middle of a target. This fails if something else is in the way, where a click would
// look for an edge that's free. With `within`, any part of that larger element may be there.
pub fn point_at_middle(tab: BrowserTab, target: Str, within: Str? = none) {
  surface = within else target
  (box, origin) = (tab.bounding_box(target), tab.bounding_box(surface))
  tab.point_at(surface, box.x - origin.x + box.width / 2.0, box.y - origin.y + box.height / 2.0)
}

pub fn press_middle(tab: BrowserTab, target: Str, within: Str? = none) {
  point_at_middle(tab, target, within: within)
  tab.pointer_down()
  tab.pointer_up()
}

// Turns on "Show the way", and takes steps until the quest is answered.
pub fn step_to_the_answer(tab: BrowserTab, take_a_step: fn()) {
  if not tab.is_checked("Show the way") { tab.click("Show the way") }
  for _ in 0..30 {
    if tab.count(css(".solved")) == 1 { return }
    take_a_step()
  }

  panic("the hints lead nowhere")
}

// Presses whichever button is lit up, which takes reduced motion.
pub fn follow_the_hints(tab: BrowserTab) {
  step_to_the_answer(tab, () => tab.click(css(".hinted")))
}

// Follows the hints by the slider, which needs no running clock.
pub fn slide_to_the_answer(tab: BrowserTab) {
  step_to_the_answer(tab, () => match shown(tab, ".hint").cut(',').0.split(' ').list() {
    ["Go", "to", time] => go_to(tab, time)
    ["Go", "forward", ..] => go_to(tab, "9:00")
    ["Rewind", ..] => go_to(tab, "6:00")
    else => tab.click(css(".hop.hinted"))
  })
}

// A browser that's killed forgets its last minute of saves, except in `:unsent`. This forgets every
// one, and opens the page again.
pub fn kill_and_reopen(tab: BrowserTab) {
  for key in tab.stored_keys(:local) { tab.store(:local, key, none, is_heard: false) }
  tab.reload()
}

// Chooses a thing in the field notes, which have to be open.
pub fn choose(tab: BrowserTab, thing: Thing) { tab.click(css(".entry [value={thing.name}]")) }

// Presses the thing's meeting at a time such as "6:19", in the field notes.
pub fn go_to_meeting(tab: BrowserTab, thing: Thing, time: Str) {
  tab.click(css(".open-notes"))
  choose(tab, thing)
  tab.click("Go to the {thing.title} at {time}")
}

pub fn ask_for_a_lead(tab: BrowserTab, thing: Thing) {
  tab.click(css(".open-notes"))
  choose(tab, thing)
  tab.click("Lead me there")
}
