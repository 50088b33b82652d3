// When "Found out!" comes and goes, and then where it lies.
import test_tabs { BrowserTab, css, wait }
import ./player { book_after }
import ./quest_card { first_morning }
import ./visitor {
  follow_the_hints, go_to, open_market, shown, slide_to_the_answer, trace_the_lime,
}
import ./windows { expect_inside, other_windows, wide_windows, window_box }

with test_tabs

test "an answer is announced just once" {
  tab = open_market()
  trace_the_lime(tab)
  expect tab.has_text(css(".toast"), "Found out! Fon grew the plump lime.")
  wait(10s)
  go_to(tab, "6:00")
  expect tab.count(css(".toast")) == 0
}

test "quick answers show one message at a time, which goes when the next quest is asked for" {
  set_time_limit(240s)
  tab = open_market(motion: :reduced)
  for (_, _, solution) in first_morning {
    follow_the_hints(tab)
    expect tab.count(css(".toast")) == 1 and tab.has_text(css(".toast"), "Found out! {solution}")
    tab.click(css(".quest button"))
    expect tab.count(css(".toast")) == 0
  }
}

type Meanwhile = nothing | point_at_it | focus_it | dismiss_it | open_the_scrapbook | run_the_clock

test "whatever is done while the message shows, it goes with its quest, and the next one comes" {
  set_time_limit(120s)
  tab = open_market()
  meanwhile = each(Meanwhile.all)
  for _ in 0..2 {
    slide_to_the_answer(tab)
    expect tab.count(css(".toast")) == 1 and tab.has_text(css(".toast"), shown(tab, ".solution"))
    match meanwhile {
      :nothing => {}
      :point_at_it => tab.hover(css(".toast"))
      :focus_it => tab.focus("Dismiss")
      :dismiss_it => tab.click(css(".toast button"))
      :open_the_scrapbook => {
        tab.press_in(css(".open-scrapbook"), "enter")
        tab.click("Close")
      }
      :run_the_clock => tab.click(css(".run:enabled"))
    }

    tab.press_in("Next quest", "enter")
    expect tab.count(css(".toast")) == 0
  }
}

// The whole message is in sight. If the whole picture is too, the message covers nothing that can
// be pressed.
fn expect_message_out_of_the_way(tab: BrowserTab, width: Int, height: Int) {
  message = tab.bounding_box(css(".toast"))
  expect_inside(tab, ".toast", window_box(width, height))
  expect_inside(tab, ".toast", tab.bounding_box(css(".toasts")))
  expect_inside(tab, ".toast > *", message)

  picture = tab.bounding_box(css(".stage"))
  if picture.y < 0.0 or picture.y + picture.height > F64(height) { return }
  for box in tab.bounding_boxes(css("button:not(.toast *, .sidebar *), .timeline, .target")) {
    expect not box.overlaps(message)
  }

  // She can scroll any of the column's buttons to any place in it.
  expect not tab.bounding_box(css(".sidebar")).overlaps(message)
}

test "on an upright phone, the first answer's message is in sight, and covers no control" {
  set_time_limit(120s)
  (width, height) = each((412, 915), (390, 844), (320, 568))
  tab = open_market(window: (width, height), motion: :reduced)
  follow_the_hints(tab)
  expect tab.is_visible("Found out! Fon grew the plump lime.")
  expect_inside(tab, ".toast", window_box(width, height))
  message = tab.bounding_box(css(".toast"))
  for box in tab.bounding_boxes(css("button:not(.toast *), .timeline")) {
    expect not box.overlaps(message)
  }

  if height < 915 { return }

  next = tab.bounding_box("Next quest")
  expect next.y + next.height / 2.0 < F64(height)
  tab.finger_down("Next quest", next.width / 2.0, next.height / 2.0)
  tab.finger_up()
  expect shown(tab, ".quest .eyebrow") == "Morning 1 · Quest 2 of 6"
}

// The sixth answer of morning 1 has the longest rumor in it.
test "in any window, however it's scrolled, a short or a long message is out of the way" {
  set_time_limit(240s)
  tab = open_market(
    book: book_after(1, each(0, 5)),
    window: (1280, each(800, 400)),
    motion: :reduced,
  )
  follow_the_hints(tab)

  // Once a key has been pressed, the message makes room for its own key, and so is at its tallest.
  tab.press("h")
  for (width, height) in wide_windows[..] + other_windows {
    tab.resize(width, height)
    tab.scroll_by(css(".stage"), 0.0, -5000.0)
    expect_message_out_of_the_way(tab, width, height)

    // This is as far as it goes with the whole picture in sight.
    tab.scroll_by(css(".stage"), 0.0, tab.bounding_box(css(".stage")).y.floor())
    expect_message_out_of_the_way(tab, width, height)
    tab.scroll_by(css(".stage"), 0.0, 5000.0)
    expect_message_out_of_the_way(tab, width, height)
  }
}

test "no button moves when the message goes, and it covers no dialog's Close" {
  set_time_limit(120s)
  (width, height) = each((320, 568), (667, 375), (859, 600), (1280, 800))
  tab = open_market(book: book_after(1, 5), window: (width, height), motion: :reduced)
  follow_the_hints(tab)

  // The message would wait for as long as the pointer rested on it.
  tab.hover(css(".clock"))
  for key in ["n", "?"] {
    tab.press(key)
    expect not tab.bounding_box("Close").overlaps(tab.bounding_box(css(".toast")))
    tab.press("escape")
  }

  before = tab.bounding_boxes(css("button:not(.toast *)"))
  wait(5s)
  expect tab.count(css(".toast")) == 0 and tab.bounding_boxes(css("button")) == before
}
