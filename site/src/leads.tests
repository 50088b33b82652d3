// Following a lead, from "Lead me there" until it ends.
import test_tabs { BrowserTab, css, wait }
import ./player { book_after }
import ./visitor {
  ask_for_a_lead, choose, follow_the_hints, go_to, hop_at, open_market, shown, trace_the_lime,
}

with test_tabs

// The name of the one button that's lit.
fn lit(tab: BrowserTab) -> Text { tab.name_of(css(".hinted")) }

test "a lead lights each button in turn, and goes on past an answer" {
  set_time_limit(120s)
  tab = open_market(motion: :reduced)
  tab.click("Hop onto the plump lime")
  ask_for_a_lead(tab, :sooty_coin)
  expect tab.count(css("dialog, .quest .hint")) == 0 and not tab.is_checked("Show the way")
  expect shown(tab, ".clock, .riding h2") == "6:19 | Riding the plump lime"
  expect shown(tab, ".lead > *")
    == "Leading to the sooty coin: 1 hop | Stop | Go to 6:03, to meet the sooty coin."
  expect lit(tab) == "Go to 6:03"

  tab.click(css(".hinted"))
  expect shown(tab, ".solution") == "Fon grew the plump lime." and tab.is_visible("Scrapbook (1)")
  expect lit(tab) == "Hop onto the sooty coin"

  tab.click(css(".hinted"))
  expect tab.count(css(".lead, .hinted")) == 0
  expect shown(tab, ".journey h2, .open-notes") == "Your journey · 2 hops | Field notes (3 of 40)"
  hop_at(tab, "6:03", "plump lime")
  expect tab.count(css(".lead")) == 0
}

test "the clock doesn't change the way, but a stray hop does" {
  set_time_limit(120s)
  tab = open_market(motion: :reduced)
  hop_at(tab, "6:19", "rosy coin")
  hop_at(tab, "6:09", "iced tea")
  ask_for_a_lead(tab, :silver_coin)
  go_to(tab, "6:55")
  expect shown(tab, ".lead h2") == "Leading to the silver coin: 3 hops" and lit(tab) == "Go to 6:09"
  tab.click("Hop onto the tin coin")
  expect shown(tab, ".lead h2") == "Leading to the silver coin: 1 hop" and lit(tab) == "Go to 7:25"
}

test "Show the way takes a lead's place" {
  set_time_limit(120s)
  tab = open_market(motion: :reduced)
  hop_at(tab, "6:07", "silver coin")
  hop_at(tab, "7:25", "blue bowl")
  for_the_quest = lit(tab)
  tab.press("n")
  choose(tab, :dried_chili)
  expect shown(tab, ".way > li") == "7:13 gold coin | 7:03 dried chili"
  tab.click("Lead me there")
  expect lit(tab) == "Go to 7:13"
    and shown(tab, ".lead h2, .quest .hint") == "Leading to the dried chili: 2 hops"
  tab.click("Show the way")
  expect tab.count(css(".lead")) == 0 and tab.count(css(".hint")) == 1 and lit(tab) == for_the_quest
  tab.click("Show the way")
  expect tab.count(css(".lead, .hinted")) == 0
}

test "a lead replaces another, and ends on Stop, on W, on a reload or with another quest" {
  set_time_limit(120s)
  tab = open_market(motion: :reduced)
  trace_the_lime(tab)
  ask_for_a_lead(tab, :sooty_coin)
  ask_for_a_lead(tab, :gold_coin)
  expect shown(tab, ".lead h2") == "Leading to the gold coin: 2 hops"
  match each(0..4) {
    0 => tab.click("Stop")
    1 => tab.press("w")
    2 => tab.reload()
    else => tab.click("Next quest")
  }

  expect tab.count(css(".lead, .hinted")) == 0
}

test "a lead goes on after the last quest, and ends with the morning" {
  set_time_limit(120s)
  tab = open_market(book: book_after(1, 5), motion: :reduced)
  follow_the_hints(tab)
  ask_for_a_lead(tab, :gold_coin)
  tab.click("Finish the morning")
  expect tab.count(css(".lead")) == 1 and tab.count(css(".hinted")) == 1
  wait(1s)
  tab.click("Begin the next morning")
  expect tab.count(css(".lead, .hinted")) == 0
}

test "a lead can be asked for, and stopped, by the keyboard alone" {
  set_time_limit(120s)
  tab = open_market()
  for key in ["right", "n", "right", "right", "tab"] { tab.press(key) }
  expect tab.is_focused("Lead me there")
  tab.press("enter")
  wait(2s)
  expect shown(tab, ".clock, .lead h2") == "6:19 | Leading to the dried chili: 1 hop"
  for key in ["tab", "enter", "n"] { tab.press(key) }
  expect shown(tab, ".lead, .subject") == "The red bowl"
  tab.press("escape")
  expect tab.count(css("dialog")) == 0
}

test "another tab's hop shortens a lead, and moves neither camera nor clock" {
  set_time_limit(120s)
  (one, other) = (open_market(motion: :reduced), open_market(motion: :reduced))
  hop_at(one, "6:19", "rosy coin")
  hop_at(one, "6:09", "iced tea")
  ask_for_a_lead(one, :silver_coin)
  expect shown(one, ".lead h2") == "Leading to the silver coin: 3 hops"

  hop_at(other, "6:07", "silver coin")
  expect shown(one, ".clock, .riding h2") == "6:09 | Riding the iced tea"
  expect shown(one, ".lead :is(h2, p)")
    == "Leading to the silver coin: 2 hops | Go to 6:55, to meet the tin coin."
  expect shown(one, ".open-notes") == "Field notes (4 of 40)"
}
