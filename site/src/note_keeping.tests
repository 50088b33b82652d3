// What counts as ridden, how the notes are saved, and the seals that they earn.
import json
import test_tabs { BrowserTab, css, wait }
import ./journeys { Strand }
import ./logbook { Logbook }
import ./player { book_after, empty_book }
import ./postcards { Postcard }
import ./scrapbook { Scrapbook }
import ./visitor {
  choose, follow_the_hints, hop_at, kill_and_reopen, open_market, shown, trace_the_lime,
}

with test_tabs

fn count(tab: BrowserTab) -> Text { shown(tab, ".open-notes") }

fn seals_in(tab: BrowserTab) -> Text {
  tab.press_in(css(".open-scrapbook"), "enter")
  wait(1s)
  earned = shown(tab, ".seal")
  tab.press("escape")
  earned
}

test "two tabs' notes add up, and outlast a reload and a killed browser" {
  set_time_limit(120s)
  (one, other) = (open_market(motion: :reduced), open_market(motion: :reduced))
  one.click("Hop onto the plump lime")
  other.click("Hop onto the rosy coin")
  expect count(one) == "Field notes (3 of 40)" and count(other) == "Field notes (3 of 40)"
  other.close()
  one.reload()
  expect count(one) == "Field notes (3 of 40)"
  kill_and_reopen(one)
  expect count(one) == "Field notes (3 of 40)" and one.is_visible("Scrapbook (0)")
}

test "a tab that was asleep adds to the newest notes, and each morning keeps its own" {
  set_time_limit(120s)
  tab = open_market(motion: :reduced)
  var elsewhere = Logbook()
  elsewhere.add(1, [:red_bowl, :rosy_coin], Thing.all)
  elsewhere.add(2, [:gold_coin], Thing.all)
  tab.store(:unsent, "field notes", json.encode(elsewhere), is_heard: false)
  tab.click("Hop onto the plump lime")
  expect count(tab) == "Field notes (3 of 40)"
  elsewhere.add(1, [:plump_lime], Thing.all)
  expect tab.stored(:unsent, "field notes") == json.encode(elsewhere)
}

test "the notes grow even if they can't be saved, or couldn't be read" {
  set_time_limit(120s)
  tab = open_market(motion: :reduced)
  if each(true, false) {
    tab.set_storage_full(true)
  } else {
    tab.store(:unsent, "field notes", "soggy")
    tab.reload()
  }

  tab.click("Hop onto the plump lime")
  hop_at(tab, "6:15", "rusty coin")
  expect count(tab) == "Field notes (3 of 40)"
}

test "in an older scrapbook, the postcards' journeys count as ridden" {
  set_time_limit(120s)
  older = book_after(1, 6)
  tab = open_market(book: older)
  tab.click("Field notes (13 of 40)")
  expect tab.texts(css(".entry.ridden .name")) == [
    "blue bowl", "red bowl", "plum bowl", "black bowl", "plump lime", "silver coin", "tin coin",
    "sooty coin", "lucky coin", "fish rumor", "ghost rumor", "white lotus", "iced tea",
  ]
  choose(tab, :gold_coin)
  expect shown(tab, ".way > li") == "7:03 gold coin"
  tab.click("Close")
  expect seals_in(tab) == ""

  hop_at(tab, "7:03", "gold coin")
  expect count(tab) == "Field notes (14 of 40)"
  expect tab.stored(:local, "scrapbook") == json.encode(older)
  tab.click("Begin the next morning")
  expect count(tab) == "Field notes (1 of 39)"
}

// The second quest would pass over the sooty coin if a postcard's journey had been on it.
test "a thing that's ridden between quests makes no difference to the next one" {
  set_time_limit(120s)
  tab = open_market(motion: :reduced)
  trace_the_lime(tab)
  if each(true, false) {
    for thing in ["sooty coin", "plump lime"] { hop_at(tab, "6:03", thing) }
  }

  tab.click("Next quest")
  expect shown(tab, ".clue").starts_with("The sooty coin meets the plump lime at 6:03.")
}

// Follows a lead to the first thing that's only been seen.
fn ride_something_new(tab: BrowserTab) {
  tab.press("n")
  expect not tab.has_text(css("dialog"), "plump lime")
  name = copy tab.texts(css(".entry.seen .name"))[0]
  tab.click(css(".entry", showing: name))
  var hops: Int = tab.count(css(".way > li"))
  tab.click("Lead me there")
  while tab.count(css(".lead")) == 1 {
    hops -= tab.count(css(".hop.hinted"))
    expect hops >= 0
    tab.press_in(css(".hinted"), "enter")
  }

  expect shown(tab, ".riding h2") == "Riding the {name}"
}

test "following leads to all that's reachable earns a seal, for good" {
  set_time_limit(600s)
  tab = open_market(book: empty_book(2), motion: :reduced)
  while count(tab) != "Field notes (38 of 39)" { ride_something_new(tab) }
  expect seals_in(tab) == ""
  ride_something_new(tab)
  expect count(tab) == "Field notes (39 of 39)" and seals_in(tab) == "Rode everything Morning 2"
  tab.reload()
  expect seals_in(tab) == "Rode everything Morning 2"
  while tab.count(css(".quest")) == 1 {
    follow_the_hints(tab)
    tab.press_in(css(".quest button"), "enter")
  }

  tab.click("Begin the next morning")
  expect tab.has_text(css(".quest"), "Morning 3") and seals_in(tab) == "Rode everything Morning 2"
}

test "two tabs earn a seal between them, though neither knows it, and there's no postcard" {
  set_time_limit(120s)
  tab = open_market(motion: :reduced)
  var elsewhere = Logbook()
  elsewhere.add(1, Thing.all.filter(thing => thing != :rosy_coin), Thing.all)
  tab.store(:unsent, "field notes", json.encode(elsewhere), is_heard: false)
  tab.click("Hop onto the rosy coin")
  kill_and_reopen(tab)
  tab.click("Scrapbook (0)")
  expect shown(tab, "dialog :is(.seal, p)") == "Rode everything Morning 1"
}

// The plump lime can be reached on morning 1, but not on morning 2.
test "an older scrapbook gets a seal for a past morning whose journeys rode everything" {
  set_time_limit(120s)
  var older = Scrapbook()
  for day in 1..=2 {
    postcard = copy book_after(day, 1).postcards[0]
    ridden = Thing.all.filter(thing => thing != :plump_lime)
    older.paste(Postcard {
      ..postcard,
      strands: ridden.map(thing => Strand { ..postcard.strands[0], thing }),
    })

    older.turn_past(day)
  }

  expect seals_in(open_market(book: older)) == "Rode everything Morning 2"
}

test "notes that can't be read begin again from the postcards' journeys, with no message" {
  set_time_limit(120s)
  tab = open_market(motion: :reduced)
  trace_the_lime(tab, using: :rewind)
  tab.click("Hop onto the sooty coin")
  expect count(tab) == "Field notes (3 of 40)"

  tab.store(:unsent, "field notes", "soggy")
  tab.reload()
  expect count(tab) == "Field notes (2 of 40)" and tab.is_visible("Scrapbook (1)")
  expect shown(tab, ".quest .eyebrow") == "Morning 1 · Quest 2 of 6"
  expect shown(tab, ".toast, [role=alert]") == ""
}
