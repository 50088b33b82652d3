// In a window that's wider than tall, all that it takes to play is in sight at once. In any window,
// no message is in its way.
import test_tabs { BoundingBox, BrowserTab, css, wait }
import ./cast { Person }
import ./game { first_noodles }
import ./player { book_after }
import ./things { Thing }
import ./visitor {
  ask_for_a_lead, follow_the_hints, go_to, hop_at, open_market, press_middle, shown,
  step_to_the_answer, travel_to,
}

with test_tabs

fn expect_inside(tab: BrowserTab, selector: Str, frame: BoundingBox) {
  for box in tab.bounding_boxes(css(selector)) {
    expect frame.x <= box.x and box.x + box.width <= frame.x + frame.width
    expect frame.y <= box.y and box.y + box.height <= frame.y + frame.height
  }
}

// Each match is in the window, isn't cut off by a box that it's in, and has no message over it.
fn expect_in_sight(tab: BrowserTab, selector: Str, width: Int, height: Int) {
  expect_inside(tab, selector, window_box(width, height))
  for frame in [".stage", ".stage > svg", ".hops", ".sidebar"] {
    framed = "{frame} :is({selector})"
    if tab.count(css(framed)) > 0 { expect_inside(tab, framed, tab.bounding_box(css(frame))) }
  }

  if tab.count(css(".toast")) == 0 { return }
  for message in tab.bounding_boxes(css(".toast")) {
    for box in tab.bounding_boxes(css(selector)) { expect not box.overlaps(message) }
  }
}

test "on a phone that's turned sideways, the first quest needs no scrolling" {
  set_time_limit(120s)
  (width, height) = each((844, 390), (667, 375))
  tab = open_market(window: (width, height), motion: :reduced)
  expect shown(tab, ".speech text, .hop, .quest h2")
    == "Mae Noi | Careful, it's hot! | plump lime | rosy coin | Who grew the garnish?"
  for part in ["[data-thing=red_bowl]", "[data-person=noi] .face", "[data-person=heng] .face"] {
    expect_in_sight(tab, part, width, height)
  }

  for button in ["Hop onto the plump lime", "Rewind", "Rewind"] {
    expect_in_sight(tab, ".speech, .run, .timeline, .hop, .quest h2", width, height)
    press_middle(tab, button)
  }

  expect shown(tab, ".solution") == "Fon grew the plump lime."
  expect_in_sight(tab, ".solution, .quest button", width, height)
}

fn expect_ready_to_play(tab: BrowserTab, width: Int, height: Int) {
  handover = shown(tab, ".riding p")
  faces = Person.all
    .filter(person => handover.contains(person.title))
    .map(person => "[data-person={person.name}] .face")
  parts = ".stage > svg, .halo, .speech, .run, .timeline, .hops, .hinted, .quest h2"
  expect_in_sight(tab, "{parts}, {faces.join(", ")}", width, height)
  expect tab.bounding_box(css(".stage > svg")).height >= F64(height) / 2.0
  expect not tab.overflows_horizontally(css("html"))
}

// The smallest, the lowest, the squarest, and those on each side of a change of layout.
const windows = [
  (667, 375), (859, 375), (1920, 375), (667, 519), (860, 519), (667, 520), (859, 520), (860, 520),
  (667, 666), (859, 858), (860, 859), (3840, 2160), (1920, 520),
]

test "any window that's wider than tall shows all that's needed, at each step of two quests" {
  set_time_limit(240s)
  n = each(0..windows.size)
  (width, height) = windows[n]
  tab = open_market(book: book_after(n + 1, 4 - n % 5), window: (width, height), motion: :reduced)
  for _ in 0..2 {
    if not tab.is_checked("Show the way") { tab.press("w") }
    step_to_the_answer(tab, () => {
      expect_ready_to_play(tab, width, height)
      tab.click(css(".hinted"))
    })

    expect_ready_to_play(tab, width, height)

    // Scrolling down to this button mustn't hide the next question.
    tab.scroll_by(css(".quest"), 0.0, 100.0)
    tab.click(css(".quest button"))
  }
}

// On morning 109, the way to the fourth answer is by the last of five hop buttons.
test "a lit hop button is brought into sight, and kept there when the window changes" {
  set_time_limit(120s)
  tab = open_market(book: book_after(109, 3), window: (667, 375), motion: :reduced)
  picture = tab.bounding_box(css(".stage"))
  tab.press("w")
  for _ in 0..2 { tab.click(css(".hinted")) }
  expect tab.count(css(".hop")) == 5 and shown(tab, ".hop.hinted:last-child") == "fish rumor"
  expect tab.bounding_box(css(".stage")) == picture
  expect_ready_to_play(tab, 667, 375)
  for (width, height) in reverse windows {
    tab.resize(width, height)
    expect_ready_to_play(tab, width, height)
  }
}

// The traders are lowest in the picture from the top of a pile in the nearest lane, and their
// speech is highest from the bottom of one in the farthest.
test "the picture shows all of the largest meetings, in the nearest lane and the farthest" {
  set_time_limit(240s)
  (day, thing, time) = each((18, Thing.ghost_rumor, "6:59"), (1, Thing.black_bowl, "6:53"))
  tab = open_market(book: book_after(day, 6), motion: :reduced)
  var camera = first_noodles(day)
  travel_to(tab, edit camera, thing)
  go_to(tab, time)
  expect tab.count(css(".target")) >= 4
  for (width, height) in reverse windows {
    tab.resize(width, height)
    expect_ready_to_play(tab, width, height)
    expect_in_sight(tab, ".target", width, height)
    expect not tab.bounding_box(css(".speech")).overlaps(tab.bounding_box(css(".clock")))
  }
}

fn open_on_a_long_lead(width: Int, height: Int) -> BrowserTab {
  tab = open_market(window: (width, height), motion: :reduced)
  hop_at(tab, "6:19", "rosy coin")
  hop_at(tab, "6:09", "iced tea")
  ask_for_a_lead(tab, :silver_coin)
  tab
}

test "at each step of a lead, a sideways phone shows the lead and all that's needed" {
  set_time_limit(240s)
  tab = open_on_a_long_lead(667, 375)
  for _ in 0..5 {
    expect_ready_to_play(tab, 667, 375)
    expect_in_sight(tab, ".lead", 667, 375)
    press_middle(tab, css(".hinted"))
  }

  expect shown(tab, ".riding h2, .lead") == "Riding the silver coin"
}

test "an upright phone scrolls back from the notes' button, to the lead and its lit button" {
  set_time_limit(240s)
  height = each(700, 568)
  tab = open_on_a_long_lead(320, height)
  for _ in 0..2 {
    expect_in_sight(tab, ".lead, .hinted", 320, height)
    press_middle(tab, css(".hinted"))
  }
}

test "on a phone, a meeting that's tapped in the notes leaves the picture in sight" {
  set_time_limit(240s)
  (width, height) = each((320, 700), (667, 375), (568, 320))
  tab = open_market(window: (width, height), motion: :reduced)

  // The second time, she's already there.
  for _ in 0..2 {
    tab.tap(css(".open-notes"))
    expect not tab.overflows_horizontally(css("html, dialog, .details, .go"))
    expect tab.bounding_boxes(css(".go")).all(box => box.height >= 44.0)
    tab.tap(css(".meetings > :last-child button"))
    expect shown(tab, "dialog, .clock") == "7:03" and not tab.overflows_horizontally(css("html"))
    expect_in_sight(tab, ".stage, .clock, .halo", width, height)
    if width == 667 { expect_ready_to_play(tab, width, height) }
  }
}

fn window_box(width: Int, height: Int) -> BoundingBox {
  BoundingBox { x: 0.0, y: 0.0, width: F64(width), height: F64(height) }
}

// The whole message is in sight. If the whole picture is too, the message covers nothing that can
// be pressed.
fn expect_message_out_of_the_way(tab: BrowserTab, width: Int, height: Int) {
  message = tab.bounding_box(css(".toast"))
  expect_inside(tab, ".toast", window_box(width, height))
  expect_inside(tab, ".toast", tab.bounding_box(css(".toasts")))
  expect_inside(tab, ".toast > *", message)

  picture = tab.bounding_box(css(".stage"))
  if picture.y < 0.0 or picture.y + picture.height > F64(height) { return }
  for box in tab.bounding_boxes(css("button:not(.toast *, .sidebar *), .timeline, .target")) {
    expect not box.overlaps(message)
  }

  // She can scroll any of the column's buttons to any place in it.
  expect not tab.bounding_box(css(".sidebar")).overlaps(message)
}

test "on an upright phone, the first answer's message is in sight, and covers no control" {
  set_time_limit(120s)
  (width, height) = each((412, 915), (390, 844), (320, 568))
  tab = open_market(window: (width, height), motion: :reduced)
  follow_the_hints(tab)
  expect tab.is_visible("Found out! Fon grew the plump lime.")
  expect_inside(tab, ".toast", window_box(width, height))
  message = tab.bounding_box(css(".toast"))
  for box in tab.bounding_boxes(css("button:not(.toast *), .timeline")) {
    expect not box.overlaps(message)
  }

  if height < 915 { return }

  next = tab.bounding_box("Next quest")
  expect next.y + next.height / 2.0 < F64(height)
  tab.finger_down("Next quest", next.width / 2.0, next.height / 2.0)
  tab.finger_up()
  expect shown(tab, ".quest .eyebrow") == "Morning 1 · Quest 2 of 6"
}

const other_windows = [
  (1280, 800), (667, 300), (320, 568), (320, 320), (412, 915), (568, 320), (666, 375), (667, 667),
  (768, 1024), (2160, 3840),
]

// The sixth answer of morning 1 has the longest rumor in it.
test "in any window, however it's scrolled, a short or a long message is out of the way" {
  set_time_limit(240s)
  tab = open_market(
    book: book_after(1, each(0, 5)),
    window: (1280, each(800, 400)),
    motion: :reduced,
  )
  follow_the_hints(tab)

  // Once a key has been pressed, the message makes room for its own key, and so is at its tallest.
  tab.press("h")
  for (width, height) in windows[..] + other_windows {
    tab.resize(width, height)
    tab.scroll_by(css(".stage"), 0.0, -5000.0)
    expect_message_out_of_the_way(tab, width, height)

    // This is as far as it goes with the whole picture in sight.
    tab.scroll_by(css(".stage"), 0.0, tab.bounding_box(css(".stage")).y.floor())
    expect_message_out_of_the_way(tab, width, height)
    tab.scroll_by(css(".stage"), 0.0, 5000.0)
    expect_message_out_of_the_way(tab, width, height)
  }
}

test "no button moves when the message goes, and it covers no dialog's Close" {
  set_time_limit(120s)
  (width, height) = each((320, 568), (667, 375), (859, 600), (1280, 800))
  tab = open_market(book: book_after(1, 5), window: (width, height), motion: :reduced)
  follow_the_hints(tab)

  // The message would wait for as long as the pointer rested on it.
  tab.hover(css(".clock"))
  for key in ["n", "?"] {
    tab.press(key)
    expect not tab.bounding_box("Close").overlaps(tab.bounding_box(css(".toast")))
    tab.press("escape")
  }

  before = tab.bounding_boxes(css("button:not(.toast *)"))
  wait(5s)
  expect tab.count(css(".toast")) == 0 and tab.bounding_boxes(css("button")) == before
}
