// These tests go from one morning to the next, with reloads and other tabs.
import json
import test_tabs { BrowserTab, css }
import ./game { first_noodles }
import ./player { book_after }
import ./visitor { go_to, open_market, open_with, shown }
import ./words

with test_tabs

fn expect_opening_of(tab: BrowserTab, number: Int) {
  ride = first_noodles(number)
  expect shown(tab, ".quest .eyebrow") == "Morning {number} · Quest 1 of 6"
  expect shown(tab, ".clock, .riding h2, .riding p")
    == "{clock.label(ride.time)} | Riding the {ride.thing.title} | {words.whereabouts(ride)}"
}

test "the next morning is the same one before a reload and after it" {
  today = each(1, 2, 41)
  tab = open_with(book_after(today, 6))
  expect shown(tab, ".farewell .eyebrow, .farewell h2")
    == "Morning {today} | Every question answered"
  tab.click("Begin the next morning")
  expect_opening_of(tab, today + 1)

  before = tab.screen()
  tab.reload()
  expect tab.screen() == before
}

test "a tab keeps its morning when another moves on, and then joins it" {
  one = open_with(book_after(1, 6))
  other = open_market()
  before = other.screen()
  one.click("Begin the next morning")
  expect other.screen() == before

  other.click("Begin the next morning")
  expect_opening_of(one, 2)
  expect_opening_of(other, 2)
}

test "a tab that has fallen behind doesn't turn the scrapbook back, even if it was asleep" {
  tab = open_with(book_after(1, 6))
  var later = book_after(1, 6)
  for postcard in book_after(2, 6).postcards { later.paste(postcard) }
  later.turn_past(2)
  tab.store(:local, "scrapbook", json.encode(later), is_heard: each(true, false))
  tab.click("Begin the next morning")
  expect_opening_of(tab, 3)
  tab.reload()
  expect_opening_of(tab, 3)
  expect tab.is_visible("Scrapbook (12)")
}

test "the next morning begins even if the scrapbook can't be saved" {
  tab = open_with(book_after(1, 6))
  tab.set_storage_full(true)
  tab.click("Begin the next morning")
  expect_opening_of(tab, 2)
}

test "tabs that answer different quests each add a postcard, even if one was asleep" {
  tab = open_market()
  var elsewhere = Scrapbook()
  elsewhere.paste(book_after(1, 2).postcards[1])
  tab.store(:local, "scrapbook", json.encode(elsewhere), is_heard: each(true, false))
  tab.click("Hop onto the plump lime")
  go_to(tab, "6:03")
  tab.click("Next quest")
  expect shown(tab, ".quest h2") == "Who made the bowl?"
  tab.reload()
  tab.click("Scrapbook (2)")
  expect shown(tab, ".postcard .solution")
    == "The sooty coin ends up with Heng. | Fon grew the plump lime."
}
