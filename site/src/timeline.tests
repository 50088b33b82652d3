// The marks, their tooltips and the slider. spacing.tests has the sums that place the marks.
import test_tabs { BrowserTab, css, role, wait }
import ./game { first_noodles }
import ./player { empty_book }
import ./ride { Ride }
import ./things { Thing }
import ./visitor {
  go_to, hop_at, open_market, point_at_middle, press_and_wait, press_middle, shown, travel_to,
}

with test_tabs

fn expect_side_by_side(tab: BrowserTab, window_width: Int) {
  var edge = 0.0
  for mark in tab.bounding_boxes(css(".mark")) {
    expect edge <= mark.x
    edge = mark.x + mark.width
  }

  expect edge <= F64(window_width) and not tab.overflows_horizontally(css("html"))
}

// Presses the middle of each mark in turn, and returns the times that the clock shows.
fn press_each_mark(tab: BrowserTab) -> List<Text> {
  before = tab.bounding_boxes(css(".mark"))
  List.filled_by(before.size, n => {
    press_middle(tab, css(".mark:nth-child({n + 1})"))
    expect tab.bounding_boxes(css(".mark")) == before
    shown(tab, ".clock")
  })
}

test "the plump lime's marks for 6:15 and 6:19 stand side by side" {
  width = each(1280, 390)
  tab = open_market(window: (width, 800), motion: :reduced)
  tab.click("Hop onto the plump lime")
  expect_side_by_side(tab, width)
  expect press_each_mark(tab) == ["6:03", "6:15", "6:19"]
}

test "on a phone, each of the foreign coin's ten marks goes to its own time" {
  set_time_limit(120s)
  tab = open_market(window: (390, 800), motion: :reduced)
  hop_at(tab, "6:37", "fish rumor")
  hop_at(tab, "7:09", "foreign coin")
  expect_side_by_side(tab, 390)
  expect press_each_mark(tab)
    == ["6:31", "6:37", "6:53", "7:07", "7:09", "7:15", "7:37", "7:59", "8:03", "8:15"]
}

test "thirteen marks fit the narrowest phone" {
  tab = open_market(book: empty_book(104), window: (320, 700), motion: :reduced)
  hop_at(tab, "7:19", "lucky coin")
  expect tab.count(css(".mark")) == 13
  for time in ["7:17", "7:19", "7:21"] { expect tab.is_visible("Go to {time}") }
  expect_side_by_side(tab, 320)
}

test "the marks stay put while the clock runs" {
  tab = open_market()
  tab.resize(390, 800)
  before = tab.bounding_boxes(css(".mark, .stem"))
  tab.click("Forward")
  wait(1s)
  expect tab.is_visible("Pause") and tab.bounding_boxes(css(".mark, .stem")) == before
}

// A mark is away from its time only if it's up against another, or at the end of the row, and its
// stem spans the difference.
fn expect_as_near_as_they_can_be(tab: BrowserTab, times: [Time]) {
  (slider, marks) = (tab.bounding_box("Time"), tab.bounding_boxes(css(".mark")))
  stems = tab.bounding_boxes(css(".stem"))
  for n, mark in marks {
    // The slider's thumb is 20 wide.
    spot = slider.x + 10.0 + (slider.width - 20.0) * F64(times[n]) / F64(clock.closing)
    offset = mark.x + mark.width / 2.0 - spot
    left = if n == 0 { slider.x } else { marks[n - 1].x + marks[n - 1].width }
    right = marks.get(n + 1)?.x else (slider.x + slider.width)
    if offset > 1.0 { expect mark.x <= left }
    if offset < -1.0 { expect mark.x + mark.width >= right }
    expect stems[n].x.is_near(min(spot, spot + offset), 1.5)
    expect stems[n].width.is_near(offset.abs(), 1.5)
    expect stems[n].y.is_near(mark.y + mark.height, 1.0) and stems[n].y + stems[n].height > slider.y
  }
}

fn expect_clear_marks(tab: BrowserTab, camera: Ride, width: Int, height: Int) {
  tab.resize(width, height)
  times = camera.morning.handovers(camera.thing).map(middle_of)
  expect_side_by_side(tab, width)
  expect_as_near_as_they_can_be(tab, times)
  expect press_each_mark(tab) == times.map(time => clock.label(time))

  // One that was too tall for the row would run into the hop buttons or the picture.
  row = tab.bounding_box(css(".marks"))
  for part in tab.bounding_boxes(css(".mark, .mark .thing-badge")) { expect part.y >= row.y }
}

// Of the first 2000 mornings, 568 has the thing with the most marks.
test "in any window, a morning's busiest thing has marks that can all be seen and pressed" {
  set_time_limit(240s)
  day = each(2, 3, 104, 568)
  tab = open_market(book: empty_book(day), motion: :reduced)
  var camera = first_noodles(day)
  busiest = Thing.all.max_by(thing => camera.morning.handovers(thing).size)
  travel_to(tab, edit camera, busiest else panic("there are no things"))
  for (width, height) in [(1920, 1080), (860, 600), (667, 500), (391, 800), (320, 700)] {
    expect_clear_marks(tab, camera, width, height)
  }
}

test "the mark for a meeting of six things fits too" {
  set_time_limit(120s)
  tab = open_market(book: empty_book(981), motion: :reduced)
  var camera = first_noodles(981)
  travel_to(tab, edit camera, :sooty_coin)
  expect tab.count(css("[aria-label='Go to 6:43'] .thing-badge")) == 5
  for (width, height) in [(3840, 2160), (320, 700)] {
    expect_clear_marks(tab, camera, width, height)
  }
}

test "a mark stands above its own time on the slider" {
  tab = open_market()
  slider = tab.bounding_box("Time")
  mark = tab.bounding_box("Go to 7:03")

  // The thumb is 20 wide, and 7:03 is 63 minutes into the 180.
  expected = slider.x + 10.0 + (slider.width - 20.0) * 0.35
  expect (mark.x + mark.width / 2.0).is_near(expected, 1.0)
}

test "after a hop, the timeline has the new thing's handovers" {
  tab = open_market()
  tab.click("Hop onto the plump lime")
  expect tab.count(css(".mark")) == 3
  expect tab.attribute("Go to 6:19", "data-tip") == "6:19: meets the red bowl, the rosy coin"
  press_and_wait(tab, "Go to 6:15")
  expect shown(tab, ".clock, .riding p") == "6:15 | Auntie Dao hands it to Mae Noi."
}

test "the last mark is a handover with nothing to hop onto, and the morning ends after it" {
  tab = open_market(motion: :reduced)
  expect tab.attribute(css(".mark:last-child"), "data-tip") == "8:57: changes hands alone"
  tab.click(css(".mark:last-child"))
  expect shown(tab, ".riding p, .hops") == "Fon hands it to Tam. | Nothing to hop onto here."
  expect shown(tab, ".speech text") == "Fon | One more for the tub."

  tab.click("Forward")
  expect shown(tab, ".clock, .riding p") == "9:00 | It's with Tam, the dishwasher."
  expect tab.count(css(".speech")) == 0 and tab.is_disabled("Forward")
}

test "on a phone, the lit mark can be pressed from the one after it" {
  tab = open_market(motion: :reduced)
  tab.resize(390, 800)
  tab.click("Hop onto the rosy coin")
  go_to(tab, "6:25")
  press_middle(tab, css(".hinted"))
  expect shown(tab, ".clock") == "6:19"
}

test "nothing covers the lit button, whichever mark the clock is at" {
  set_time_limit(240s)
  tab = open_market(motion: :reduced)
  tab.resize(each(360, 1280), 800)

  // Each of these has two handovers within six minutes.
  for (time, thing) in [("6:37", "fish rumor"), ("7:09", "foreign coin"), ("7:07", "yellow lime")] {
    go_to(tab, time)
    tab.click("Hop onto the {thing}")
    for n in 1..=tab.count(css(".mark")) {
      tab.press_in(css(".mark:nth-child({n})"), "enter")
      tab.hover(css(".mark:last-child"))
      point_at_middle(tab, css(".hinted"))
      expect tab.count(css(".hinted:hover")) == 1

      // It has to stay on top with the pointer on it, too.
      point_at_middle(tab, css(".hinted"))
    }
  }
}

test "the slider can be grabbed after the pointer has rested on the mark above it" {
  tab = open_market()
  slider = tab.bounding_box("Time")
  mark = tab.bounding_box("Go to 6:19")
  tab.hover("Go to 6:19")
  wait(1s)
  expect tab.is_visible("6:19: meets the plump lime, the rosy coin")

  tab.point_at("Time", mark.x + mark.width / 2.0 - slider.x, slider.height / 2.0)
  tab.pointer_down()
  tab.point_at("Time", slider.width / 2.0, slider.height / 2.0)
  tab.pointer_up()
  expect shown(tab, ".clock") == "7:30"
}

test "no mark's tooltip takes the pointer from a control" {
  set_time_limit(240s)
  tab = open_market()
  tab.resize(each(360, 1280), 800)
  for n in 1..=tab.count(css(".mark")) {
    for control in ["Time", "Rewind", "Forward", "Hop onto the plump lime"] {
      tab.hover(css(".mark:nth-child({n})"))
      wait(400ms)
      (tip, box) = (tab.bounding_box(role(:tooltip)), tab.bounding_box(control))

      // This is the control's nearest point to the tooltip, inside its rounded corners.
      x = (tip.x + tip.width / 2.0 - box.x).clamp(12.0, box.width - 12.0)
      y = (tip.y + tip.height / 2.0 - box.y).clamp(12.0, box.height - 12.0)
      tab.point_at(control, x, y)
      expect tab.count(css(":is(input, .run, .hop):hover")) == 1
    }
  }
}

test "a screen reader is told the slider's time, and which thing the picture is seen from" {
  tab = open_market(motion: :reduced)
  tab.click("Hop onto the plump lime")
  go_to(tab, "6:15")
  expect tab.name_of(css(".stage > svg")) == "The market, as seen from the plump lime"
  expect tab.attribute("Time", "aria-valuetext") == "6:15"
}
