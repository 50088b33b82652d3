// These tests ride through the first morning. In it, Mae Noi serves Heng the red bowl at 6:19. Its
// lime came from Fon at 6:03, by way of Auntie Dao at 6:15.
import test_tabs { BrowserTab, css, role, wait }
import ./cast { Person }
import ./things { Thing }
import ./visitor { go_to, open_market, press_and_wait, shown }

with test_tabs

test "the morning opens on the first bowl of noodles, as it's served" {
  tab = open_market()
  expect shown(tab, ".clock") == "6:19"
  expect shown(tab, ".riding h2") == "Riding the red bowl"
  expect shown(tab, ".riding p") == "Mae Noi hands it to Heng."
  expect shown(tab, ".speech text") == "Mae Noi | Careful, it's hot!"
  expect shown(tab, ".hop") == "plump lime | rosy coin"
  expect tab.count(css(".boat")) == 16 and tab.count(css(".thing")) == 40
}

test "after a hop, the timeline has the new thing's handovers" {
  tab = open_market()
  tab.click("Hop onto the plump lime")
  expect tab.count(css(".mark")) == 3
  expect tab.attribute("Go to 6:19", "data-tip") == "6:19: meets the red bowl, the rosy coin"
  press_and_wait(tab, "Go to 6:15")
  expect shown(tab, ".clock, .riding p") == "6:15 | Auntie Dao hands it to Mae Noi."
}

test "a click in the picture hops onto a thing only if it's in the same hands" {
  tab = open_market()
  tab.click(css("[data-thing=rosy_coin]"))
  expect shown(tab, ".riding h2") == "Riding the rosy coin"
  tab.click(css("[data-thing=red_bowl]"))

  // The blue bowl changes hands at 6:07 too, but between two other boats.
  go_to(tab, "6:07")
  tab.click(css("[data-thing=blue_bowl]"))
  expect shown(tab, ".riding h2") == "Riding the red bowl"
}

test "a bowl has noodles in it from when it's served until they're eaten" {
  tab = open_market()
  for (time, helpings) in [("6:07", 0), ("6:19", 1), ("6:25", 1), ("6:37", 0), ("7:03", 1)] {
    go_to(tab, time)
    expect tab.count(css("[data-thing=red_bowl] .noodles")) == helpings
  }
}

fn placements(tab: BrowserTab) -> List<Text> {
  boats = Person.all.map(person => "[data-person={person.name}]")
  props = Thing.all.map(thing => "[data-thing={thing.name}]")
  (boats + props + [".camera"]).map(
    it => tab.attribute(css(it), "transform") else panic("it isn't placed")
  )
}

test "rewinding puts every boat and every thing back exactly where it was" {
  set_time_limit(120s)
  tab = open_market()
  before = placements(tab)
  press_and_wait(tab, "Forward")
  expect placements(tab) != before
  press_and_wait(tab, "Rewind")
  expect placements(tab) == before
}

test "the page stands up to random clicks, keys and reloads" {
  set_time_limit(240s)
  tab = open_market()
  tab.set_frame_rate(2)
  tab.run_random_steps(60)
}

test "a mark stands above its own time on the slider" {
  tab = open_market()
  slider = tab.bounding_box("Time")
  mark = tab.bounding_box("Go to 7:03")

  // The thumb is 20 wide, and 7:03 is 63 minutes into the 180.
  expected = slider.x + 10.0 + (slider.width - 20.0) * 0.35
  expect (mark.x + mark.width / 2.0).is_near(expected, 1.0)
}

fn across(tab: BrowserTab, selector: Str) -> F64? {
  transform = try tab.attribute(css(selector), "transform")
  (try transform.strip_prefix("translate(")).cut(' ').0.to_float()
}

test "the two boats are drawn a boat's length apart, and it's the giver who speaks" {
  tab = open_market()
  cook = across(tab, "[data-person=noi]") else panic("the cook isn't placed")
  expect across(tab, "[data-person=heng]") == cook + 240.0
  expect across(tab, ".speech") == cook + 62.0
}

test "the slider can be grabbed after the pointer has rested on the mark above it" {
  tab = open_market()
  slider = tab.bounding_box("Time")
  mark = tab.bounding_box("Go to 6:19")
  tab.hover("Go to 6:19")
  wait(1s)
  expect tab.is_visible("6:19: meets the plump lime, the rosy coin")

  tab.point_at("Time", mark.x + mark.width / 2.0 - slider.x, slider.height / 2.0)
  tab.pointer_down()
  tab.point_at("Time", slider.width / 2.0, slider.height / 2.0)
  tab.pointer_up()
  expect shown(tab, ".clock") == "7:30"
}

test "no mark's tooltip takes the pointer from a control" {
  set_time_limit(240s)
  tab = open_market()
  tab.resize(each(360, 1280), 800)
  for n in 1..=tab.count(css(".mark")) {
    for control in ["Time", "Rewind", "Forward", "Hop onto the plump lime"] {
      tab.hover(css(".mark:nth-child({n})"))
      wait(400ms)
      (tip, box) = (tab.bounding_box(role(:tooltip)), tab.bounding_box(control))

      // This is the control's nearest point to the tooltip, inside its rounded corners.
      x = (tip.x + tip.width / 2.0 - box.x).clamp(12.0, box.width - 12.0)
      y = (tip.y + tip.height / 2.0 - box.y).clamp(12.0, box.height - 12.0)
      tab.point_at(control, x, y)
      expect tab.count(css(":is(input, .run, .hop):hover")) == 1
    }
  }
}
