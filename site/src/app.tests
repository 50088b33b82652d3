// These tests ride through the first morning. In it, Mae Noi serves Heng the red bowl at 6:19. Its
// lime came from Fon at 6:03, by way of Auntie Dao at 6:15.
import test_tabs { BrowserTab, css }
import ./cast { Person }
import ./things { Thing }
import ./visitor { go_to, open_market, press_and_wait, shown }

with test_tabs

test "the morning opens on the first bowl of noodles, as it's served" {
  tab = open_market()
  expect shown(tab, ".clock") == "6:19"
  expect shown(tab, ".riding h2") == "Riding the red bowl"
  expect shown(tab, ".riding p") == "Mae Noi hands it to Heng."
  expect shown(tab, ".speech text") == "Mae Noi | Careful, it's hot!"
  expect shown(tab, ".hop") == "plump lime | rosy coin"
  expect tab.count(css(".boat")) == 16 and tab.count(css(".thing")) == 40
}

test "a click in the picture hops onto a thing only if it's in the same hands" {
  tab = open_market()
  tab.click(css("[data-thing=rosy_coin]"))
  expect shown(tab, ".riding h2") == "Riding the rosy coin"
  tab.click(css("[data-thing=red_bowl]"))

  // The blue bowl changes hands at 6:07 too, but between two other boats.
  go_to(tab, "6:07")
  tab.click(css("[data-thing=blue_bowl]"))
  expect shown(tab, ".riding h2") == "Riding the red bowl"
}

test "a bowl has noodles in it from when it's served until they're eaten" {
  tab = open_market()
  for (time, helpings) in [("6:07", 0), ("6:19", 1), ("6:25", 1), ("6:37", 0), ("7:03", 1)] {
    go_to(tab, time)
    expect tab.count(css("[data-thing=red_bowl] .noodles")) == helpings
  }
}

fn placements(tab: BrowserTab) -> List<Text> {
  boats = Person.all.map(person => "[data-person={person.name}]")
  props = Thing.all.map(thing => "[data-thing={thing.name}]")
  (boats + props + [".camera"]).map(
    it => tab.attribute(css(it), "transform") else panic("it isn't placed")
  )
}

test "rewinding puts every boat and every thing back exactly where it was" {
  set_time_limit(120s)
  tab = open_market()
  before = placements(tab)
  press_and_wait(tab, "Forward")
  expect placements(tab) != before
  press_and_wait(tab, "Rewind")
  expect placements(tab) == before
}

test "the page stands up to random clicks, keys and reloads" {
  set_time_limit(240s)
  tab = open_market()
  tab.set_frame_rate(2)
  tab.run_random_steps(60)
}

fn across(tab: BrowserTab, selector: Str) -> F64? {
  transform = try tab.attribute(css(selector), "transform")
  (try transform.strip_prefix("translate(")).cut(' ').0.to_float()
}

test "the two boats are drawn a boat's length apart, and it's the giver who speaks" {
  tab = open_market()
  cook = across(tab, "[data-person=noi]") else panic("the cook isn't placed")
  expect across(tab, "[data-person=heng]") == cook + 240.0
  expect across(tab, ".speech") == cook + 62.0
}
