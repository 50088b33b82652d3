import test_tabs { css }
import ./cast { Person }
import ./player { book_after }
import ./scrapbook { Scrapbook }
import ./visitor { choose, go_to, hop_at, open_in_window, open_with, open_without_motion, shown }

with test_tabs

test "the notes begin with the first bowl, and all that it meets" {
  set_time_limit(120s)
  tab = open_without_motion()
  tab.click("Field notes (1 of 40)")
  expect shown(tab, ".index h3") == "Bowls | Limes | Chilies | Coins | Rumors"
  expect shown(tab, ".entry.ridden .name") == "red bowl"
  expect shown(tab, ".entry.seen .name")
    == "plump lime | dried chili | gold coin | silver coin | copper coin | rosy coin | fish rumor"
  expect tab.count(css(".entry .thing-badge")) == 8
  expect shown(tab, ".entry:has(.flag) .name") == "red bowl | plump lime"
  expect shown(tab, ".meetings time") == "6:07 | 6:19 | 6:37 | 6:47 | 7:03"
  expect shown(tab, ".distance") == "You're on it." and not tab.is_visible("Lead me there")

  choose(tab, :plump_lime)
  expect shown(tab, ".meetings > li") == "6:19 red bowl rosy coin"
    and tab.is_visible("Lead me there")
}

test "whatever is chosen, the notes name no person and no unknown thing" {
  set_time_limit(120s)
  tab = open_without_motion()
  tab.press("n")
  known = tab.texts(css(".entry .name"))
  for chosen in Thing.all.filter(thing => known.has(thing.title)) {
    choose(tab, chosen)
    words = shown(tab, "dialog")
    expect Thing.all.count(thing => words.contains(thing.title)) == 8
    expect not words.contains("sooty")
      and not Person.all.any(person => words.contains(person.title))
  }
}

test "a hop notes all of the new thing's meetings at once" {
  set_time_limit(120s)
  tab = open_without_motion()
  tab.click("Hop onto the plump lime")
  tab.click("Field notes (2 of 40)")
  expect shown(tab, ".entry.ridden .name") == "red bowl | plump lime"
  expect tab.texts(css(".entry.seen .name")) == [
    "dried chili", "gold coin", "silver coin", "copper coin", "sooty coin", "rusty coin",
    "rosy coin", "hat rumor", "fish rumor",
  ]
  expect shown(tab, ".subject, .meetings time") == "The plump lime | 6:03 | 6:15 | 6:19"
}

test "the flags go with the clue, and come back for the next one" {
  set_time_limit(120s)
  tab = open_without_motion()
  tab.click("Hop onto the plump lime")
  go_to(tab, "6:03")
  tab.press("n")
  expect tab.count(css(".entry")) == 11 and tab.count(css(".flag")) == 0
  tab.click("Close")
  tab.click("Next quest")
  tab.press("n")
  expect shown(tab, ".entry:has(.flag) .name") == "plump lime | sooty coin"
}

test "a clue and its hints add nothing, even if they name an unknown thing" {
  set_time_limit(120s)
  tab = open_with(book_after(1, 2))
  tab.press("w")
  expect shown(tab, ".clue").starts_with("The jade bowl meets the copper coin")
  tab.click("Field notes (3 of 40)")
  expect not tab.has_text(css("dialog"), "jade bowl")
  expect shown(tab, ".entry:has(.flag) .name") == "copper coin"
}

test "the way to a thing has each hop's time and thing" {
  set_time_limit(120s)
  tab = open_without_motion()
  hop_at(tab, "6:19", "rosy coin")
  hop_at(tab, "6:09", "iced tea")
  tab.press("n")
  choose(tab, :silver_coin)
  expect shown(tab, ".distance strong, .way > li")
    == "3 hops away | 6:09 rosy coin | 6:19 red bowl | 6:07 silver coin"
}

// She may have wandered far between two quests, which an older scrapbook doesn't record.
test "the notes say so if they hold no way" {
  set_time_limit(120s)
  var postcard = copy book_after(1, 1).postcards[0]
  postcard.strands[1].thing = :white_lotus
  var book = Scrapbook()
  book.paste(postcard)
  tab = open_with(book)
  tab.press("n")
  choose(tab, :white_lotus)
  expect shown(tab, ".distance, .way") == "Your notes hold no way there yet."
}

test "on a phone, every thing can be chosen by a finger, and nothing scrolls sideways" {
  set_time_limit(240s)
  (width, height) = each((320, 700), (667, 375))
  tab = open_in_window(book_after(1, 6), width, height)
  tab.tap("Field notes (13 of 40)")
  for name in tab.texts(css(".entry .name")) {
    tab.tap(css(".entry", showing: name))
    expect shown(tab, ".subject") == "The {name}"
    expect not tab.overflows_horizontally(css("html, dialog, .index, .details"))
  }

  for box in tab.bounding_boxes(css("dialog header, .index, .details")) {
    expect box.y >= 0.0 and box.y + box.height <= F64(height)
  }
}

test "the help explains the notes, and gives their key" {
  set_time_limit(120s)
  tab = open_without_motion()
  tab.click("How to play")
  for words in ["Your field notes have", "“Lead me there”", "Open the field notes"] {
    expect tab.has_text(css("dialog"), words)
  }
}
