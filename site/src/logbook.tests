import test_tabs { BrowserTab, css }
import ./player { book_after }
import ./visitor { go_to, hop_at, kill_and_reopen, open_with, open_without_motion, shown }

with test_tabs

fn count(tab: BrowserTab) -> Text { shown(tab, ".open-notes") }

test "two tabs' notes add up, and outlast a reload and a killed browser" {
  set_time_limit(120s)
  (one, other) = (open_without_motion(), open_without_motion())
  one.click("Hop onto the plump lime")
  other.click("Hop onto the rosy coin")
  expect count(one) == "Field notes (3 of 40)" and count(other) == "Field notes (3 of 40)"
  other.close()
  one.reload()
  expect count(one) == "Field notes (3 of 40)"
  kill_and_reopen(one)
  expect count(one) == "Field notes (3 of 40)" and one.is_visible("Scrapbook (0)")
}

test "a tab that was asleep adds to the newest notes, and each morning keeps its own" {
  set_time_limit(120s)
  tab = open_without_motion()
  var elsewhere = Logbook()
  elsewhere.add(1, [:red_bowl, :rosy_coin], Thing.all)
  elsewhere.add(2, [:gold_coin], Thing.all)
  tab.store(:unsent, "field notes", json.encode(elsewhere), is_heard: false)
  tab.click("Hop onto the plump lime")
  expect count(tab) == "Field notes (3 of 40)"
  elsewhere.add(1, [:plump_lime], Thing.all)
  expect tab.stored(:unsent, "field notes") == json.encode(elsewhere)
}

test "the notes grow even if they can't be saved, or couldn't be read" {
  set_time_limit(120s)
  tab = open_without_motion()
  if each(true, false) {
    tab.set_storage_full(true)
  } else {
    tab.store(:unsent, "field notes", "soggy")
    tab.reload()
  }

  tab.click("Hop onto the plump lime")
  hop_at(tab, "6:15", "rusty coin")
  expect count(tab) == "Field notes (3 of 40)"
}

test "in an older scrapbook, the postcards' journeys count as ridden" {
  set_time_limit(120s)
  older = book_after(1, 6)
  tab = open_with(older)
  tab.click("Field notes (13 of 40)")
  expect tab.texts(css(".entry.ridden .name")) == [
    "blue bowl", "red bowl", "plum bowl", "black bowl", "plump lime", "silver coin", "tin coin",
    "sooty coin", "lucky coin", "fish rumor", "ghost rumor", "white lotus", "iced tea",
  ]
  visitor.choose(tab, :gold_coin)
  expect shown(tab, ".way > li") == "7:03 gold coin"
  tab.click("Close")

  hop_at(tab, "7:03", "gold coin")
  expect count(tab) == "Field notes (14 of 40)"
  expect tab.stored(:local, "scrapbook") == json.encode(older)
  tab.click("Begin the next morning")
  expect count(tab) == "Field notes (1 of 39)"
}

// The second quest would pass over the sooty coin if a postcard's journey had been on it.
test "a thing that's ridden between quests makes no difference to the next one" {
  set_time_limit(120s)
  tab = open_without_motion()
  tab.click("Hop onto the plump lime")
  go_to(tab, "6:03")
  if each(true, false) {
    for thing in ["sooty coin", "plump lime"] { hop_at(tab, "6:03", thing) }
  }

  tab.click("Next quest")
  expect shown(tab, ".clue").starts_with("The sooty coin meets the plump lime at 6:03.")
}
