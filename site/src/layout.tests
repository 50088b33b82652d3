// The whole page's layout. In a window that's wider than tall, all that it takes to play is in
// sight at once. An upright phone scrolls to what she needs next.
import test_tabs { BrowserTab, css }
import ./cast { Person }
import ./game { first_noodles }
import ./player { book_after }
import ./things { Thing }
import ./visitor {
  ask_for_a_lead, go_to, hop_at, open_market, press_middle, shown, step_to_the_answer, travel_to,
}
import ./windows { expect_in_sight, wide_windows }

with test_tabs

test "on a phone that's turned sideways, the first quest needs no scrolling" {
  set_time_limit(120s)
  (width, height) = each((844, 390), (667, 375))
  tab = open_market(window: (width, height), motion: :reduced)
  expect shown(tab, ".speech text, .hop, .quest h2")
    == "Mae Noi | Careful, it's hot! | plump lime | rosy coin | Who grew the garnish?"
  for part in ["[data-thing=red_bowl]", "[data-person=noi] .face", "[data-person=heng] .face"] {
    expect_in_sight(tab, part, width, height)
  }

  for button in ["Hop onto the plump lime", "Rewind", "Rewind"] {
    expect_in_sight(tab, ".speech, .run, .timeline, .hop, .quest h2", width, height)
    press_middle(tab, button)
  }

  expect shown(tab, ".solution") == "Fon grew the plump lime."
  expect_in_sight(tab, ".solution, .quest button", width, height)
}

fn expect_ready_to_play(tab: BrowserTab, width: Int, height: Int) {
  handover = shown(tab, ".riding p")
  faces = Person.all
    .filter(person => handover.contains(person.title))
    .map(person => "[data-person={person.name}] .face")
  parts = ".stage > svg, .halo, .speech, .run, .timeline, .hops, .hinted, .quest h2"
  expect_in_sight(tab, "{parts}, {faces.join(", ")}", width, height)
  expect tab.bounding_box(css(".stage > svg")).height >= F64(height) / 2.0
  expect not tab.overflows_horizontally(css("html"))
}

test "any window that's wider than tall shows all that's needed, at each step of two quests" {
  set_time_limit(240s)
  n = each(0..wide_windows.size)
  (width, height) = wide_windows[n]
  tab = open_market(book: book_after(n + 1, 4 - n % 5), window: (width, height), motion: :reduced)
  for _ in 0..2 {
    if not tab.is_checked("Show the way") { tab.press("w") }
    step_to_the_answer(tab, () => {
      expect_ready_to_play(tab, width, height)
      tab.click(css(".hinted"))
    })

    expect_ready_to_play(tab, width, height)

    // Scrolling down to this button mustn't hide the next question.
    tab.scroll_by(css(".quest"), 0.0, 100.0)
    tab.click(css(".quest button"))
  }
}

// On morning 109, the way to the fourth answer is by the last of five hop buttons.
test "a lit hop button is brought into sight, and kept there when the window changes" {
  set_time_limit(120s)
  tab = open_market(book: book_after(109, 3), window: (667, 375), motion: :reduced)
  picture = tab.bounding_box(css(".stage"))
  tab.press("w")
  for _ in 0..2 { tab.click(css(".hinted")) }
  expect tab.count(css(".hop")) == 5 and shown(tab, ".hop.hinted:last-child") == "fish rumor"
  expect tab.bounding_box(css(".stage")) == picture
  expect_ready_to_play(tab, 667, 375)
  for (width, height) in reverse wide_windows {
    tab.resize(width, height)
    expect_ready_to_play(tab, width, height)
  }
}

// The traders are lowest in the picture from the top of a pile in the nearest lane, and their
// speech is highest from the bottom of one in the farthest.
test "the picture shows all of the largest meetings, in the nearest lane and the farthest" {
  set_time_limit(240s)
  (day, thing, time) = each((18, Thing.ghost_rumor, "6:59"), (1, Thing.black_bowl, "6:53"))
  tab = open_market(book: book_after(day, 6), motion: :reduced)
  var camera = first_noodles(day)
  travel_to(tab, edit camera, thing)
  go_to(tab, time)
  expect tab.count(css(".target")) >= 4
  for (width, height) in reverse wide_windows {
    tab.resize(width, height)
    expect_ready_to_play(tab, width, height)
    expect_in_sight(tab, ".target", width, height)
    expect not tab.bounding_box(css(".speech")).overlaps(tab.bounding_box(css(".clock")))
  }
}

fn open_on_a_long_lead(width: Int, height: Int) -> BrowserTab {
  tab = open_market(window: (width, height), motion: :reduced)
  hop_at(tab, "6:19", "rosy coin")
  hop_at(tab, "6:09", "iced tea")
  ask_for_a_lead(tab, :silver_coin)
  tab
}

test "at each step of a lead, a sideways phone shows the lead and all that's needed" {
  set_time_limit(240s)
  tab = open_on_a_long_lead(667, 375)
  for _ in 0..5 {
    expect_ready_to_play(tab, 667, 375)
    expect_in_sight(tab, ".lead", 667, 375)
    press_middle(tab, css(".hinted"))
  }

  expect shown(tab, ".riding h2, .lead") == "Riding the silver coin"
}

test "an upright phone scrolls back from the notes' button, to the lead and its lit button" {
  set_time_limit(240s)
  height = each(700, 568)
  tab = open_on_a_long_lead(320, height)
  for _ in 0..2 {
    expect_in_sight(tab, ".lead, .hinted", 320, height)
    press_middle(tab, css(".hinted"))
  }
}

test "on a phone, a meeting that's tapped in the notes leaves the picture in sight" {
  set_time_limit(240s)
  (width, height) = each((320, 700), (667, 375), (568, 320))
  tab = open_market(window: (width, height), motion: :reduced)

  // The second time, she's already there.
  for _ in 0..2 {
    tab.tap(css(".open-notes"))
    expect not tab.overflows_horizontally(css("html, dialog, .details, .go"))
    expect tab.bounding_boxes(css(".go")).all(box => box.height >= 44.0)
    tab.tap(css(".meetings > :last-child button"))
    expect shown(tab, "dialog, .clock") == "7:03" and not tab.overflows_horizontally(css("html"))
    expect_in_sight(tab, ".stage, .clock, .halo", width, height)
    if width == 667 { expect_ready_to_play(tab, width, height) }
  }
}

test "a crowded meeting fits the window, and leaves the picture its size" {
  tab = open_market()
  tab.resize(each(360, 900, 1280), 720)
  picture = tab.bounding_box(css(".stage"))
  go_to(tab, "6:37")
  tab.click("Hop onto the fish rumor")
  go_to(tab, "7:09")
  expect tab.count(css(".hop")) == 3
  expect tab.bounding_box(css(".stage")) == picture
  expect not tab.overflows_horizontally(css("html"))
}
