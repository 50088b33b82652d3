// Rewinding has to show the very same morning, and so does going to a meeting from the notes. These
// tests compare the whole picture.
import test_tabs { BoundingBox, BrowserTab, css, wait }
import ./cast { Person }
import ./player { empty_book }
import ./things { Thing }
import ./visitor { go_to, go_to_meeting, hop_at, open_market, press_and_wait, shown }

with test_tabs

// `shapes` has the outline of all that's drawn, down to the noodles, the arms and the ducks.
data Sight { words: Text, tints: List<Text>, shapes: List<BoundingBox> }

fn look(tab: BrowserTab) -> Sight {
  // This comes first because it moves the test to Chromium, where the rest is quicker.
  shapes = tab.bounding_boxes(css(".stage :is(path, rect, circle, ellipse, text)"))
  Sight {
    words: shown(tab, ".clock, .speech, .riding, .hop"),
    tints: tints_in(tab, ".stage > svg"),
    shapes,
  }
}

const tinted = ":is([opacity], [stop-color], :has([opacity], [stop-color])):not(.boat, .thing)"

// The gradients and see-through layers, which make the sky and the light. A tab gives only one
// element's attribute at a time, so this walks down to each.
fn tints_in(tab: BrowserTab, path: Str) -> List<Text> {
  var tints = ["opacity", "fill", "stop-color"].filter_map(name => tab.attribute(css(path), name))
  for n in 1..=tab.count(css("{path} > {tinted}")) {
    tints += tints_in(tab, "{path} > :nth-child({n} of {tinted})")
  }

  tints
}

fn expect_to_see(tab: BrowserTab, before: Sight) {
  now = look(tab)
  expect now.words == before.words
  expect now.tints == before.tints
  expect now.shapes == before.shapes
}

// Rides from dawn to closing time and back, and returns what was seen at each stop but the last.
fn ride_there_and_back(tab: BrowserTab) -> List<Sight> {
  go_to(tab, "6:00")
  var sights = List<Sight>()
  while tab.is_enabled("Forward") {
    sights.push(look(tab))
    tab.click("Forward")
  }

  for before in reverse sights {
    tab.click("Rewind")
    expect_to_see(tab, before)
  }

  sights
}

test "a bowl sees the same at every stop on the way back" {
  set_time_limit(240s)
  tab = open_market(book: empty_book(each(1, 2)), motion: :reduced)
  sights = ride_there_and_back(tab)

  // The comparison would mean nothing if these didn't change as the morning went on.
  (dawn, serving) = (sights[0], sights[2])
  expect dawn.words != serving.words and dawn.tints != serving.tints
  expect dawn.shapes != serving.shapes
}

test "a rumor shrinks on the way back just as it grew" {
  set_time_limit(240s)
  tab = open_market(motion: :reduced)
  go_to(tab, "6:37")
  tab.click("Hop onto the fish rumor")
  wait(1s)
  sights = ride_there_and_back(tab)
  expect sights[1].words.contains("A catfish bumped my paddle.")
  expect sights[5].words.contains("A catfish is running the ferry now!")
}

test "between stops, the slider shows the same from either side" {
  set_time_limit(240s)
  tab = open_market(book: empty_book(3))
  times = ["6:10", "6:26", "6:41", "7:30"]
  sights = times.map(time => {
    go_to(tab, time)
    look(tab)
  })

  go_to(tab, "9:00")
  for n, time in reverse times {
    go_to(tab, time)
    expect_to_see(tab, sights[n])
  }
}

test "a running clock rewinds to the same picture too" {
  set_time_limit(240s)
  tab = open_market()
  before = look(tab)
  press_and_wait(tab, "Forward")
  expect tab.count(css("[data-thing=red_bowl] .noodles")) == 0
  press_and_wait(tab, "Rewind")
  expect_to_see(tab, before)
}

fn placements(tab: BrowserTab) -> List<Text> {
  boats = Person.all.map(person => "[data-person={person.name}]")
  props = Thing.all.map(thing => "[data-thing={thing.name}]")
  (boats + props + [".camera"]).map(
    it => tab.attribute(css(it), "transform") else panic("it isn't placed")
  )
}

test "rewinding puts every boat and every thing back exactly where it was" {
  set_time_limit(120s)
  tab = open_market()
  before = placements(tab)
  press_and_wait(tab, "Forward")
  expect placements(tab) != before
  press_and_wait(tab, "Rewind")
  expect placements(tab) == before
}

test "a meeting that's pressed in the notes looks just as it does by the timeline" {
  set_time_limit(240s)
  tab = open_market()
  hop_at(tab, "7:03", "gold coin")
  press_and_wait(tab, "Go to 7:13")
  wait(1s)
  by_the_timeline = look(tab)

  // From the fish rumor it's two hops, and the last isn't at the meeting that's pressed.
  tab.reload()
  hop_at(tab, "6:37", "fish rumor")
  wait(1s)
  go_to_meeting(tab, :gold_coin, "7:13")
  expect_to_see(tab, by_the_timeline)
}

test "pressing the meeting that she's already at only closes the notes" {
  set_time_limit(240s)
  tab = open_market(motion: :reduced)
  (before, sidebar) = (look(tab), shown(tab, ".sidebar"))
  go_to_meeting(tab, :red_bowl, "6:19")
  expect tab.count(css("dialog")) == 0 and shown(tab, ".sidebar") == sidebar
  expect_to_see(tab, before)
}
