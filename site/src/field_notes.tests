// What the notes show, and pressing a meeting in them. leads.tests has "Lead me there".
import test_tabs { BrowserTab, css, wait }
import ./cast { Person }
import ./player { book_after, empty_book }
import ./scrapbook { Scrapbook }
import ./visitor {
  ask_for_a_lead, choose, go_to_meeting, hop_at, open_market, shown, trace_the_lime,
}

with test_tabs

test "the notes begin with the first bowl, and all that it meets" {
  set_time_limit(120s)
  tab = open_market(motion: :reduced)
  tab.click("Field notes (1 of 40)")
  expect shown(tab, ".index h3") == "Bowls | Limes | Chilies | Coins | Rumors"
  expect shown(tab, ".entry.ridden .name") == "red bowl"
  expect shown(tab, ".entry.seen .name")
    == "plump lime | dried chili | gold coin | silver coin | copper coin | rosy coin | fish rumor"
  expect tab.count(css(".entry .thing-badge")) == 8
  expect shown(tab, ".entry:has(.flag) .name") == "red bowl | plump lime"
  expect shown(tab, ".meetings time") == "6:07 | 6:19 | 6:37 | 6:47 | 7:03"
  expect shown(tab, ".distance") == "You're on it." and not tab.is_visible("Lead me there")

  choose(tab, :plump_lime)
  expect shown(tab, ".meetings > li") == "6:19 red bowl rosy coin"
    and tab.is_visible("Lead me there")
}

test "whatever is chosen, the notes name no person and no unknown thing" {
  set_time_limit(120s)
  tab = open_market(motion: :reduced)
  tab.press("n")
  known = tab.texts(css(".entry .name"))
  for chosen in Thing.all.filter(thing => known.has(thing.title)) {
    choose(tab, chosen)
    words = shown(tab, "dialog")
    expect Thing.all.count(thing => words.contains(thing.title)) == 8
    expect not words.contains("sooty")
      and not Person.all.any(person => words.contains(person.title))
  }
}

test "a hop notes all of the new thing's meetings at once" {
  set_time_limit(120s)
  tab = open_market(motion: :reduced)
  tab.click("Hop onto the plump lime")
  tab.click("Field notes (2 of 40)")
  expect shown(tab, ".entry.ridden .name") == "red bowl | plump lime"
  expect tab.texts(css(".entry.seen .name")) == [
    "dried chili", "gold coin", "silver coin", "copper coin", "sooty coin", "rusty coin",
    "rosy coin", "hat rumor", "fish rumor",
  ]
  expect shown(tab, ".subject, .meetings time") == "The plump lime | 6:03 | 6:15 | 6:19"
}

test "the flags go with the clue, and come back for the next one" {
  set_time_limit(120s)
  tab = open_market(motion: :reduced)
  trace_the_lime(tab)
  tab.press("n")
  expect tab.count(css(".entry")) == 11 and tab.count(css(".flag")) == 0
  tab.click("Close")
  tab.click("Next quest")
  tab.press("n")
  expect shown(tab, ".entry:has(.flag) .name") == "plump lime | sooty coin"
}

test "a clue and its hints add nothing, even if they name an unknown thing" {
  set_time_limit(120s)
  tab = open_market(book: book_after(1, 2))
  tab.press("w")
  expect shown(tab, ".clue").starts_with("The jade bowl meets the copper coin")
  tab.click("Field notes (3 of 40)")
  expect not tab.has_text(css("dialog"), "jade bowl")
  expect shown(tab, ".entry:has(.flag) .name") == "copper coin"
}

test "the way to a thing has each hop's time and thing" {
  set_time_limit(120s)
  tab = open_market(motion: :reduced)
  hop_at(tab, "6:19", "rosy coin")
  hop_at(tab, "6:09", "iced tea")
  tab.press("n")
  choose(tab, :silver_coin)
  expect shown(tab, ".distance strong, .way > li")
    == "3 hops away | 6:09 rosy coin | 6:19 red bowl | 6:07 silver coin"
}

// She may have wandered far between two quests, which an older scrapbook doesn't record.
fn book_with_a_gap(day: Int, far_off: Thing) -> Scrapbook {
  var book = empty_book(day), postcard = copy book_after(day, 1).postcards[0]
  postcard.strands[1].thing = far_off
  book.paste(postcard)
  book
}

test "the notes say so if they hold no way" {
  set_time_limit(120s)
  tab = open_market(book: book_with_a_gap(1, :white_lotus))
  tab.press("n")
  choose(tab, :white_lotus)
  expect shown(tab, ".distance, .way") == "Your notes hold no way there yet."
}

fn whereabouts(tab: BrowserTab) -> Text { shown(tab, "dialog, .clock, .riding :is(h2, p), .hop") }
fn tally(tab: BrowserTab) -> Text { shown(tab, ".journey h2, .open-notes") }

test "pressing a meeting of the camera's own thing moves only the clock" {
  set_time_limit(120s)
  tab = open_market(motion: :reduced)
  tab.click("Field notes (1 of 40)")
  expect tab.count(css(".meetings button")) == 5
  tab.click("Go to the red bowl at 6:47")
  expect whereabouts(tab) == "6:47 | Riding the red bowl | Tam hands it to Mae Noi. | copper coin"
  expect tally(tab) == "Your journey · 0 hops | Field notes (1 of 40)"
  expect tab.is_checked("Show the way") and tab.name_of(css(".hinted")) == "Go to 6:19"
}

test "pressing another thing's meeting hops onto it, and the notes keep that" {
  set_time_limit(120s)
  tab = open_market(motion: :reduced)
  tab.press("n")
  choose(tab, :gold_coin)
  expect tab.count(css(".meetings button")) == 1 and tab.count(css(".way button")) == 0
  tab.click("Go to the gold coin at 7:03")
  expect whereabouts(tab)
    == "7:03 | Riding the gold coin | Fon hands it to Mae Noi. | red bowl | dried chili"
  expect tally(tab) == "Your journey · 1 hop | Field notes (2 of 40)"
  expect shown(tab, ".quest h2, .progress strong") == "Who grew the garnish? | 2 hops away"

  tab.reload()
  tab.click("Field notes (2 of 40)")
  choose(tab, :gold_coin)
  expect shown(tab, ".meetings time") == "6:05 | 7:03 | 7:13"
}

test "pressing the meeting that answers the quest earns its postcard" {
  set_time_limit(120s)
  tab = open_market(motion: :reduced)
  go_to_meeting(tab, :plump_lime, "6:19")
  expect shown(tab, ".riding h2, .solution, .open-scrapbook")
    == "Riding the plump lime | Scrapbook (0)"
  go_to_meeting(tab, :plump_lime, "6:03")
  expect shown(tab, ".solution") == "Fon grew the plump lime."
  expect tab.is_visible("Found out! Fon grew the plump lime.")
  tab.click("Scrapbook (1)")
  expect shown(tab, ".postcard .eyebrow") == "Morning 1 · 1 hop ★ shortest way"
}

test "a lead goes on from each meeting that's pressed, and ends at one of its own thing's" {
  set_time_limit(120s)
  tab = open_market(motion: :reduced)
  ask_for_a_lead(tab, :fish_rumor)
  expect shown(tab, ".lead h2") == "Leading to the fish rumor: 1 hop"
  go_to_meeting(tab, :gold_coin, "7:03")
  expect shown(tab, ".lead h2") == "Leading to the fish rumor: 2 hops"
  expect not tab.is_checked("Show the way")
  go_to_meeting(tab, :red_bowl, "7:03")
  expect shown(tab, ".lead h2") == "Leading to the fish rumor: 1 hop"
  go_to_meeting(tab, :fish_rumor, "6:37")
  expect tab.count(css(".lead")) == 0
  expect tally(tab) == "Your journey · 3 hops | Field notes (3 of 40)"
}

test "a meeting can be pressed by the keyboard alone, and the clock then stays there" {
  set_time_limit(120s)
  tab = open_market()
  for key in ["n", "right", "right", "right", "right", "right", "tab", "tab"] { tab.press(key) }
  expect tab.is_focused("Go to the copper coin at 6:47")
  tab.press(each("enter", "space"))
  wait(5s)
  expect whereabouts(tab) == "6:47 | Riding the copper coin | Mae Noi hands it to Tam. | red bowl"
  expect tally(tab) == "Your journey · 1 hop | Field notes (2 of 40)"
  tab.press("tab")
  expect tab.is_focused("Hop onto the red bowl")
}

test "a double click on a meeting presses nothing that was behind the notes" {
  set_time_limit(120s)
  tab = open_market(window: (667, 375), motion: :reduced)
  tab.press("n")
  tab.double_click("Go to the red bowl at 7:03")
  expect shown(tab, "dialog, .clock, .riding h2") == "7:03 | Riding the red bowl"
  expect tab.is_checked("Show the way")
}

test "a meeting is reached by real hops, even if the notes hold no way there" {
  set_time_limit(120s)
  tab = open_market(book: book_with_a_gap(1, :white_lotus))
  tab.press("n")
  choose(tab, :white_lotus)
  time = tab.texts(css(".meetings time"))[0]
  tab.click("Go to the white lotus at {time}")
  expect shown(tab, ".clock, .riding h2") == "{time} | Riding the white lotus"
  expect tally(tab) == "Your journey · 3 hops | Field notes (4 of 40)"
}

// No chain leads to the pink lotus on morning 103, so only a damaged scrapbook could have it.
test "a meeting that no chain leads to can't be pressed" {
  set_time_limit(120s)
  tab = open_market(book: book_with_a_gap(103, :pink_lotus))
  tab.press("n")
  choose(tab, :pink_lotus)
  expect tab.is_disabled("Go to the pink lotus at 6:47")
}

test "on a phone, every thing can be chosen by a finger, and nothing scrolls sideways" {
  set_time_limit(240s)
  (width, height) = each((320, 700), (667, 375))
  tab = open_market(book: book_after(1, 6), window: (width, height), motion: :reduced)
  tab.tap("Field notes (13 of 40)")
  for name in tab.texts(css(".entry .name")) {
    tab.tap(css(".entry", showing: name))
    expect shown(tab, ".subject") == "The {name}"
    expect not tab.overflows_horizontally(css("html, dialog, .index, .details"))
  }

  for box in tab.bounding_boxes(css("dialog header, .index, .details")) {
    expect box.y >= 0.0 and box.y + box.height <= F64(height)
  }
}
