// The window sizes that the page tests share, and their checks of what's in sight.
import test_tabs { BoundingBox, BrowserTab, css }

// Of the windows that are wider than tall, these are the smallest, the lowest, the squarest, and
// those on each side of a change of layout.
pub const wide_windows = [
  (667, 375), (859, 375), (1920, 375), (667, 519), (860, 519), (667, 520), (859, 520), (860, 520),
  (667, 666), (859, 858), (860, 859), (3840, 2160), (1920, 520),
]

// A usual desktop's, and those that are upright, square or smaller than any above.
pub const other_windows = [
  (1280, 800), (667, 300), (320, 568), (320, 320), (412, 915), (568, 320), (666, 375), (667, 667),
  (768, 1024), (2160, 3840),
]

pub fn window_box(width: Int, height: Int) -> BoundingBox {
  BoundingBox { x: 0.0, y: 0.0, width: F64(width), height: F64(height) }
}

pub fn expect_inside(tab: BrowserTab, selector: Str, frame: BoundingBox) {
  for box in tab.bounding_boxes(css(selector)) {
    expect frame.x <= box.x and box.x + box.width <= frame.x + frame.width
    expect frame.y <= box.y and box.y + box.height <= frame.y + frame.height
  }
}

// Each match is in the window, isn't cut off by a box that it's in, and has no message over it.
pub fn expect_in_sight(tab: BrowserTab, selector: Str, width: Int, height: Int) {
  expect_inside(tab, selector, window_box(width, height))
  for frame in [".stage", ".stage > svg", ".hops", ".sidebar"] {
    framed = "{frame} :is({selector})"
    if tab.count(css(framed)) > 0 { expect_inside(tab, framed, tab.bounding_box(css(frame))) }
  }

  if tab.count(css(".toast")) == 0 { return }
  for message in tab.bounding_boxes(css(".toast")) {
    for box in tab.bounding_boxes(css(selector)) { expect not box.overlaps(message) }
  }
}
