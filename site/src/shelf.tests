// Saving the scrapbook, across reloads, other tabs, killed browsers and storage that fails.
import json
import test_tabs { css }
import ./player { book_after }
import ./visitor { kill_and_reopen, open_market, shown, slide_to_the_answer, trace_the_lime }

with test_tabs

test "after a reload the postcard is still there, and the next quest is set" {
  tab = open_market()
  trace_the_lime(tab)
  tab.reload()
  expect tab.is_visible("Scrapbook (1)")
  expect tab.count(css(".stamp")) == 6 and tab.count(css(".earned")) == 1
  expect shown(tab, ".quest h2, .hint") == "Where does the money go?"
}

test "two tabs that answer the same quest paste one postcard" {
  (one, other) = (open_market(), open_market())
  trace_the_lime(one)
  trace_the_lime(other)
  expect shown(other, ".solution") == "Fon grew the plump lime."
  expect one.is_visible("Scrapbook (1)") and other.is_visible("Scrapbook (1)")
}

test "tabs that answer different quests each add a postcard, even if one was asleep" {
  tab = open_market()
  var elsewhere = Scrapbook()
  elsewhere.paste(book_after(1, 2).postcards[1])
  tab.store(:local, "scrapbook", json.encode(elsewhere), is_heard: each(true, false))
  trace_the_lime(tab)
  tab.click("Next quest")
  expect shown(tab, ".quest h2") == "Who made the bowl?"
  tab.reload()
  tab.click("Scrapbook (2)")
  expect shown(tab, ".postcard .solution")
    == "The sooty coin ends up with Heng. | Fon grew the plump lime."
}

test "the quests go on even if the scrapbook can't be saved" {
  tab = open_market()
  tab.set_storage_full(true)
  trace_the_lime(tab)
  tab.click("Next quest")
  expect shown(tab, ".quest h2") == "Where does the money go?"
}

test "a scrapbook that can't be read carries on from its spare, with no message" {
  tab = open_market(motion: :reduced)
  trace_the_lime(tab, using: :rewind)
  tab.store(:local, "scrapbook", "soggy")
  tab.reload()
  expect shown(tab, ".quest .eyebrow") == "Morning 1 · Quest 2 of 6"
  expect shown(tab, ".toast, [role=alert]") == ""
  tab.click("Scrapbook (1)")
  expect shown(tab, ".postcard .solution") == "Fon grew the plump lime."
}

test "a scrapbook that can't be read is begun again" {
  tab = open_market()
  tab.store(:local, "scrapbook", "soggy")
  tab.reload()
  trace_the_lime(tab)
  expect tab.is_visible("Scrapbook (1)")
}

test "a postcard outlasts a browser that's killed" {
  tab = open_market()
  trace_the_lime(tab)
  kill_and_reopen(tab)
  expect shown(tab, ".open-scrapbook") == "Scrapbook (1)"
}

type Interruption = nothing | reload | kill

test "each postcard and each new morning is kept, however the visits end" {
  set_time_limit(240s)
  tab = open_market(book: book_after(1, 5))
  for (kept, interruption) in [
    ("Morning 1 | Scrapbook (6)", each(Interruption.all)),
    ("Morning 2 · Quest 1 of 6 | Scrapbook (6)", each(Interruption.all)),
    ("Morning 2 · Quest 2 of 6 | Scrapbook (7)", each(Interruption.all)),
  ] {
    if tab.count(css(".quest")) == 1 { slide_to_the_answer(tab) }
    tab.click(css(".quest button, .farewell button"))
    match interruption {
      :nothing => {}
      :reload => tab.reload()
      :kill => kill_and_reopen(tab)
    }

    expect shown(tab, ".quest .eyebrow, .farewell .eyebrow, .open-scrapbook") == kept
  }
}
