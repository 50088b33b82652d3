// In a window that's wider than tall, all that it takes to play is in sight at once.
import test_tabs { BoundingBox, BrowserTab, css }
import ./player { book_after }
import ./visitor { open_in_window, press_middle, shown }

with test_tabs

fn expect_inside(tab: BrowserTab, selector: Str, frame: BoundingBox) {
  for box in tab.bounding_boxes(css(selector)) {
    expect frame.x <= box.x and box.x + box.width <= frame.x + frame.width
    expect frame.y <= box.y and box.y + box.height <= frame.y + frame.height
  }
}

// Each match is in the window, isn't cut off by a box that it's in, and has no message over it.
fn expect_in_sight(tab: BrowserTab, selector: Str, width: Int, height: Int) {
  expect_inside(tab, selector, BoundingBox {
    x: 0.0,
    y: 0.0,
    width: F64(width),
    height: F64(height),
  })

  for frame in [".stage", ".stage > svg", ".hops", ".notebook"] {
    framed = "{frame} :is({selector})"
    if tab.count(css(framed)) > 0 { expect_inside(tab, framed, tab.bounding_box(css(frame))) }
  }

  if tab.count(css(".toast")) == 0 { return }
  for message in tab.bounding_boxes(css(".toast")) {
    for box in tab.bounding_boxes(css(selector)) { expect not box.overlaps(message) }
  }
}

test "on a phone that's turned sideways, the first quest needs no scrolling" {
  set_time_limit(120s)
  (width, height) = each((844, 390), (667, 375))
  tab = open_in_window(book_after(1, 0), width, height)
  expect shown(tab, ".speech, .hop, .quest h2")
    == "Careful, it's hot! | plump lime | rosy coin | Who grew the garnish?"
  for part in ["[data-thing=red_bowl]", "[data-person=noi] .face", "[data-person=heng] .face"] {
    expect_in_sight(tab, part, width, height)
  }

  for button in ["Hop onto the plump lime", "Rewind", "Rewind"] {
    expect_in_sight(tab, ".speech, .run, .timeline, .hop, .quest h2", width, height)
    press_middle(tab, button)
  }

  expect shown(tab, ".solution") == "Fon grew the plump lime."
  expect_in_sight(tab, ".solution, .quest button", width, height)
}
