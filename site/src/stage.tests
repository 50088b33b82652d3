// The picture: what's in its frame, how things are drawn, the bubbles, and the rings to hop by.
import test_tabs { BrowserTab, css, wait }
import ./game { first_noodles }
import ./morning { Beat, Morning, beats }
import ./player { book_after, empty_book }
import ./scene
import ./things { Thing }
import ./visitor { go_to, hop_at, open_market, press_middle, shown, travel_to }
import ./windows { expect_inside }

with test_tabs

// What the camera has to show at a meeting is its thing, the others, and what's being said.
fn expect_all_in_frame(tab: BrowserTab) {
  for frame in tab.bounding_boxes(css(".stage, .stage > svg")) {
    expect_inside(tab, ".halo, .target, .speech text", frame)
  }
}

test "an upright tablet shows the whole of a rumor" {
  tab = open_market(motion: :reduced)
  tab.resize(1024, 1366)
  go_to(tab, "6:37")
  tab.click("Hop onto the fish rumor")
  go_to(tab, "7:09")
  expect_all_in_frame(tab)
}

test "a wide, low window shows the whole of the first bowl" {
  tab = open_market(motion: :reduced)
  tab.resize(1920, 540)
  expect_all_in_frame(tab)
}

fn expect_framed_in_any_window(tab: BrowserTab, time: Str) {
  go_to(tab, time)
  for width in [320, 667, 859, 860, 1100, 1920, 3840] {
    for height in [360, 519, 859, 1100, 2560] {
      tab.resize(width, height)
      expect_all_in_frame(tab)
    }
  }
}

test "a window of any shape shows the camera's thing, its meeting and what's said" {
  set_time_limit(240s)
  tab = open_market(motion: :reduced)

  // The coin is in the nearest lane, first in hand and then stowed.
  tab.click("Hop onto the rosy coin")
  for time in ["6:09", "6:10"] { expect_framed_in_any_window(tab, time) }

  tab.resize(1280, 720)
  for (time, thing) in [("6:09", "iced tea"), ("8:31", "sooty coin"), ("6:49", "love rumor")] {
    go_to(tab, time)
    tab.click("Hop onto the {thing}")
  }

  // The rumor is told in the farthest lane, and then in the longest words that anyone says.
  for time in ["7:13", "7:51"] { expect_framed_in_any_window(tab, time) }
}

test "a bowl has noodles in it from when it's served until they're eaten" {
  tab = open_market()
  for (time, helpings) in [("6:07", 0), ("6:19", 1), ("6:25", 1), ("6:37", 0), ("7:03", 1)] {
    go_to(tab, time)
    expect tab.count(css("[data-thing=red_bowl] .noodles")) == helpings
  }
}

test "no two coins have the same outline, or the same emblem" {
  tab = open_market()
  coins = Thing.all.filter(thing => thing.kind == :coin)
  for part in ["path:first-child", "path:last-child"] {
    drawn = coins.filter_map(coin => tab.attribute(css("[data-thing={coin.name}] {part}"), "d"))
    expect Set.of(drawn).size == 12
  }
}

fn across(tab: BrowserTab, selector: Str) -> F64? {
  transform = try tab.attribute(css(selector), "transform")
  (try transform.strip_prefix("translate(")).cut(' ').0.to_float()
}

test "the two boats are drawn a boat's length apart, and it's the giver who speaks" {
  tab = open_market()
  cook = across(tab, "[data-person=noi]") else panic("the cook isn't placed")
  expect across(tab, "[data-person=heng]") == cook + 240.0
  expect across(tab, ".speech") == cook + 62.0
}

test "every bubble names the person who hands the thing over, or whispers it" {
  set_time_limit(120s)
  tab = open_market(motion: :reduced)
  if each(false, true) { hop_at(tab, "6:37", "fish rumor") }
  for n in 1..=tab.count(css(".mark")) {
    tab.click(css(".mark:nth-child({n})"))
    giver = shown(tab, ".riding p").replace("whispers", "hands").cut_text(" hands it").0
    expect shown(tab, ".speech .speaker") == giver
  }
}

test "a cook who serves a garnish says the bowl's line, and it's the customer who pays" {
  (time, garnish, served, coin, paid) = each(
    ("6:19", "plump lime", "Careful, it's hot!", "rosy coin", "Heng | Keep the change."),
    ("7:03", "dried chili", "Slurp as loud as you like.", "gold coin", "Fon | Daylight robbery!"),
  )
  tab = open_market(motion: :reduced)
  hop_at(tab, time, garnish)
  expect shown(tab, ".speech text") == "Mae Noi | {served}"
  wait(1s)
  tab.click("Hop onto the {coin}")
  expect shown(tab, ".speech text") == paid
}

test "a click in the picture hops onto a thing only if it's in the same hands" {
  tab = open_market()
  tab.click(css("[data-thing=rosy_coin]"))
  expect shown(tab, ".riding h2") == "Riding the rosy coin"
  tab.click(css("[data-thing=red_bowl]"))

  // The blue bowl changes hands at 6:07 too, but between two other boats.
  go_to(tab, "6:07")
  tab.click(css("[data-thing=blue_bowl]"))
  expect shown(tab, ".riding h2") == "Riding the red bowl"
}

// Clicks whatever is in front at the middle of the thing's ring, and expects to be riding it.
fn hop_by_the_ring(tab: BrowserTab, thing: Thing) {
  // A second click that came at once could be taken for half of a double click.
  wait(1s)
  press_middle(tab, css("[data-thing={thing.name}] .target"), within: css(".stage"))
  expect shown(tab, ".riding h2") == "Riding the {thing.title}"
}

test "two rumors from the next lane don't cover the red bowl's meeting on morning 15" {
  tab = open_market(book: empty_book(15), motion: :reduced)
  hop_at(tab, "7:39", "brass coin")
  hop_at(tab, "7:45", "red bowl")
  go_to(tab, "8:01")
  hop_by_the_ring(tab, :plump_lime)
}

test "each ring takes a click at the crowded meetings of mornings 482 and 696" {
  set_time_limit(120s)
  (day, time, ridden, others) = each(
    (482, "7:33", Thing.red_bowl, [Thing.red_chili, Thing.brass_coin, Thing.foreign_coin].list()),
    (696, "7:15", Thing.red_chili, [Thing.rusty_coin].list()),
  )
  tab = open_market(book: empty_book(day), motion: :reduced)
  var camera = first_noodles(day)
  travel_to(tab, edit camera, ridden)
  go_to(tab, time)
  for other in others {
    hop_by_the_ring(tab, other)
    hop_by_the_ring(tab, ridden)
  }
}

// One thing from each meeting that's drawn within a ring's width of another trade.
fn crowded_meetings(record: Morning) -> List<(Beat, Thing)> {
  var found = List<(Beat, Thing)>()
  for beat in 0..beats {
    time = clock.middle_of(beat)
    passing = Thing.all.filter(thing => record.changes_hands(beat, thing))
    for one in passing {
      is_crowded = passing.any(other => {
        gap = scene.position(record, one, time) - scene.position(record, other, time)
        other != one and not record.meet(beat, one, other) and gap.x.hypot(gap.y) < 34.0
      })

      is_new = not found.any(((known, thing)) => known == beat and record.meet(beat, one, thing))
      if is_crowded and is_new and not record.met_by(beat, one).is_empty() {
        found.push((beat, one))
      }
    }
  }

  found
}

// What comes later in the picture is in front. The halo is the hindmost part of her meeting.
fn expect_meeting_uncovered(tab: BrowserTab, ridden: Thing) {
  hers = ":is(.in-reach, [data-thing={ridden.name}])"
  expect tab.count(css(".halo ~ * {hers}")) == tab.count(css(".hop")) + 1
  strangers = css(".halo ~ * .thing:not({hers})")
  if tab.count(strangers) == 0 { return }
  for box in tab.bounding_boxes(css(".halo, {hers}")) {
    expect not tab.bounding_boxes(strangers).any(stranger => stranger.overlaps(box))
  }
}

// Of the first thousand mornings, only these five have trades that overlap.
test "from either of two trades that overlap, hers is in front, and every ring takes a click" {
  set_time_limit(240s)
  (day, width, height) =
    each((15, 1280, 800), (482, 320, 568), (696, 667, 375), (724, 412, 915), (794, 1920, 540))
  tab = open_market(book: book_after(day, 6), window: (width, height), motion: :reduced)
  var camera = first_noodles(day)
  meetings = crowded_meetings(camera.morning.value)
  expect not meetings.is_empty()
  for (beat, first) in meetings {
    wait(1s)
    travel_to(tab, edit camera, first)
    go_to(tab, clock.label(clock.middle_of(beat)))
    for thing in camera.morning.met_by(beat, first) + [first] {
      hop_by_the_ring(tab, thing)
      expect_meeting_uncovered(tab, thing)
    }
  }
}
