import test_tabs { BrowserTab, css }
import ./player { book_after }
import ./visitor { hop_at, open_in_window, press_middle, shown }

with test_tabs

fn expect_side_by_side(tab: BrowserTab, window_width: Int) {
  var edge = 0.0
  for mark in tab.bounding_boxes(css(".mark")) {
    expect edge <= mark.x
    edge = mark.x + mark.width
  }

  expect edge <= F64(window_width) and not tab.overflows_horizontally(css("html"))
}

// Presses the middle of each mark in turn, and returns the times that the clock shows.
fn press_each_mark(tab: BrowserTab) -> List<Text> {
  before = tab.bounding_boxes(css(".mark"))
  List.filled_by(before.size, n => {
    press_middle(tab, css(".mark:nth-child({n + 1})"))
    expect tab.bounding_boxes(css(".mark")) == before
    shown(tab, ".clock")
  })
}

test "the plump lime's marks for 6:15 and 6:19 stand side by side" {
  width = each(1280, 390)
  tab = open_in_window(book_after(1, 0), width, 800)
  tab.click("Hop onto the plump lime")
  expect_side_by_side(tab, width)
  expect press_each_mark(tab) == ["6:03", "6:15", "6:19"]
}

test "on a phone, each of the foreign coin's ten marks goes to its own time" {
  set_time_limit(120s)
  tab = open_in_window(book_after(1, 0), 390, 800)
  hop_at(tab, "6:37", "fish rumor")
  hop_at(tab, "7:09", "foreign coin")
  expect_side_by_side(tab, 390)
  expect press_each_mark(tab)
    == ["6:31", "6:37", "6:53", "7:07", "7:09", "7:15", "7:37", "7:59", "8:03", "8:15"]
}

test "thirteen marks fit the narrowest phone" {
  tab = open_in_window(book_after(104, 0), 320, 700)
  hop_at(tab, "7:19", "lucky coin")
  expect tab.count(css(".mark")) == 13
  for time in ["7:17", "7:19", "7:21"] { expect tab.is_visible("Go to {time}") }
  expect_side_by_side(tab, 320)
}
