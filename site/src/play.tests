// Going on from quest to quest, and from morning to morning. These hold the page to its Visit.
import json
import test_tabs { BrowserTab, css, wait }
import ./game { first_noodles }
import ./player { book_after, empty_book, solve }
import ./quest_words
import ./quests { Theme }
import ./ride { Ride }
import ./visitor {
  follow_the_hints, go_to, open_market, press_and_wait, shown, slide_to_the_answer, trace_the_lime,
}
import ./words

with test_tabs

fn expect_camera(tab: BrowserTab, ride: Ride) {
  expect shown(tab, ".clock, .riding h2, .riding p")
    == "{clock.label(ride.time)} | Riding the {ride.thing.title} | {words.whereabouts(ride)}"
}

fn expect_opening_of(tab: BrowserTab, number: Int) {
  expect shown(tab, ".quest .eyebrow") == "Morning {number} · Quest 1 of 6"
  expect_camera(tab, first_noodles(number))
}

test "on a later morning too, each quest begins just where the last one ended" {
  set_time_limit(120s)
  (number, answered) = each((2, 0), (9, 3))
  var pasted = book_after(number, answered)
  var expected = Visit(pasted)
  tab = open_market(book: pasted, motion: :reduced)
  for _ in answered..Theme.all.size {
    quest = copy expected.game.quest else panic("there's no quest")
    expect shown(tab, ".clue") == quest_words.clue(quest)

    follow_the_hints(tab)
    postcard = solve(edit expected)
    expect shown(tab, ".solution, .provenance") == "{postcard.solution} | {postcard.provenance}"

    tab.click(css(".quest button"))
    expect_camera(tab, expected.game.ride)
    pasted.paste(postcard)
    expected.next_quest(pasted)
  }

  expect shown(tab, ".farewell h2") == "Every question answered"
  expect tab.stored(:local, "scrapbook") == json.encode(pasted)
}

test "the next quest begins where the camera has wandered to, and stops its clock" {
  tab = open_market()
  trace_the_lime(tab)
  tab.click("Hop onto the sooty coin")
  go_to(tab, "7:00")
  tab.click("Forward")
  tab.click("Next quest")
  wait(2s)
  expect shown(tab, ".clock, .riding h2") == "7:00 | Riding the sooty coin"
}

test "after the last quest, the camera still hops and rides" {
  tab = open_market(book: book_after(1, 6))
  trace_the_lime(tab)
  expect shown(tab, ".riding p") == "Fon hands it to Auntie Dao."
  expect tab.is_visible("Scrapbook (6)") and tab.count(css(".toast")) == 0
}

// Plays a whole morning by the hints, and returns the rumors that quests 4 and 6 are about.
fn rumors_asked(number: Int, reloads_after_five: Bool) -> (Text, Text) {
  tab = open_market(book: empty_book(number), motion: :reduced)
  var asked = List<Text>()
  for quest in 1..=6 {
    if quest == 6 and reloads_after_five { tab.reload() }
    asked.push(shown(tab, ".clue").split(' ').list()[1])
    follow_the_hints(tab)
    tab.click(css(".quest button"))
  }

  expect tab.is_visible("Scrapbook (6)")
  (asked[3], asked[5])
}

test "the last quest isn't about the rumor that the fourth has traced" {
  set_time_limit(240s)
  (number, reloads, traced, others) = each(
    (83, false, "ghost", ["hat", "fish", "love"]),
    (83, true, "ghost", ["hat", "fish", "love"]),
    (79, false, "love", ["fish", "money", "ghost"]),
  )
  (fourth, sixth) = rumors_asked(number, reloads)
  expect fourth == traced and others.has(sixth)
}

test "a morning with only one rumor that suits asks about it twice, and gives six postcards" {
  set_time_limit(240s)
  expect rumors_asked(714, reloads_after_five: false) == ("ghost", "ghost")
}

// Only one rumor goes far enough on morning 714, and this leaves the camera on it, with one of its
// two questions still to be asked.
fn open_on_the_only_rumor() -> BrowserTab {
  var pasted = empty_book(714)
  for postcard in book_after(714, 6).postcards {
    if postcard.thing.kind != :rumor { pasted.paste(postcard) }
  }

  tab = open_market(book: pasted)
  slide_to_the_answer(tab)
  tab.click("Next quest")
  tab
}

test "a morning ends early if there's nothing left to ask about" {
  tab = open_on_the_only_rumor()
  expect shown(tab, ".farewell h2") == "No more quests lead from here"
  tab.click("Begin the next morning")
  expect_opening_of(tab, 715)
}

test "a question about the camera's own thing is asked once it has hopped off" {
  set_time_limit(120s)
  tab = open_on_the_only_rumor()
  expect tab.has_text(css(".farewell"), "Hop onto something else to hear it.")
  press_and_wait(tab, css(".mark:first-child"))
  tab.click(css(".hop:first-of-type"))
  expect shown(tab, ".farewell h2") == "There's another question"

  tab.click("Next quest")
  slide_to_the_answer(tab)
  expect tab.is_visible("Scrapbook (6)")
}

test "the next morning is the same one before a reload and after it" {
  today = each(1, 2, 41)
  tab = open_market(book: book_after(today, 6))
  expect shown(tab, ".farewell .eyebrow, .farewell h2")
    == "Morning {today} | Every question answered"
  tab.click("Begin the next morning")
  expect_opening_of(tab, today + 1)

  before = tab.screen()
  tab.reload()
  expect tab.screen() == before
}

test "a tab keeps its morning when another moves on, and then joins it" {
  one = open_market(book: book_after(1, 6))
  other = open_market()
  before = other.screen()
  one.click("Begin the next morning")
  expect other.screen() == before

  other.click("Begin the next morning")
  expect_opening_of(one, 2)
  expect_opening_of(other, 2)
}

test "a tab that has fallen behind doesn't turn the scrapbook back, even if it was asleep" {
  tab = open_market(book: book_after(1, 6))
  var later = book_after(1, 6)
  for postcard in book_after(2, 6).postcards { later.paste(postcard) }
  later.turn_past(2)
  tab.store(:local, "scrapbook", json.encode(later), is_heard: each(true, false))
  tab.click("Begin the next morning")
  expect_opening_of(tab, 3)
  tab.reload()
  expect_opening_of(tab, 3)
  expect tab.is_visible("Scrapbook (12)")
}

test "the next morning begins even if the scrapbook can't be saved" {
  tab = open_market(book: book_after(1, 6))
  tab.set_storage_full(true)
  tab.click("Begin the next morning")
  expect_opening_of(tab, 2)
}
