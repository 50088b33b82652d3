import test_tabs { css }
import ./visitor { kill_and_reopen, open_market, shown, trace_the_lime }

with test_tabs

test "an empty scrapbook says how to fill it" {
  tab = open_market()
  tab.click("Scrapbook (0)")
  expect tab.has_text(css("dialog"), "There's nothing here yet.")
  tab.click("Close")
  expect tab.count(css("dialog")) == 0
}

test "a postcard has a star for the shortest way" {
  tab = open_market()
  trace_the_lime(tab)
  tab.click("Scrapbook (1)")
  expect shown(tab, ".postcard .eyebrow") == "Morning 1 · 1 hop ★ shortest way"
  expect shown(tab, ".postcard h3, .postcard .solution")
    == "Who grew the garnish? | Fon grew the plump lime."
}

test "a postcard records a detour, but nothing that came after the answer" {
  tab = open_market()
  tab.click("Hop onto the rosy coin")
  trace_the_lime(tab)
  tab.click(css(".hop"))
  tab.click("Scrapbook (1)")
  expect shown(tab, ".postcard .eyebrow") == "Morning 1 · 2 hops"
  expect shown(tab, ".ridden li") == "red bowl | rosy coin | plump lime"
  expect tab.count(css(".postcard .strand")) == 3
}

test "after a reload the postcard is still there, and the next quest is set" {
  tab = open_market()
  trace_the_lime(tab)
  tab.reload()
  expect tab.is_visible("Scrapbook (1)")
  expect tab.count(css(".stamp")) == 6 and tab.count(css(".earned")) == 1
  expect shown(tab, ".quest h2, .hint") == "Where does the money go?"
}

test "two tabs that answer the same quest paste one postcard" {
  (one, other) = (open_market(), open_market())
  trace_the_lime(one)
  trace_the_lime(other)
  expect shown(other, ".solution") == "Fon grew the plump lime."
  expect one.is_visible("Scrapbook (1)") and other.is_visible("Scrapbook (1)")
}

test "the quests go on even if the scrapbook can't be saved" {
  tab = open_market()
  tab.set_storage_full(true)
  trace_the_lime(tab)
  tab.click("Next quest")
  expect shown(tab, ".quest h2") == "Where does the money go?"
}

test "a scrapbook that can't be read is begun again" {
  tab = open_market()
  tab.store(:local, "scrapbook", "soggy")
  tab.reload()
  trace_the_lime(tab)
  expect tab.is_visible("Scrapbook (1)")
}

test "a postcard outlasts a browser that's killed" {
  tab = open_market()
  trace_the_lime(tab)
  kill_and_reopen(tab)
  expect shown(tab, ".open-scrapbook") == "Scrapbook (1)"
}

test "a scrapbook that can't be read carries on from its spare, with no message" {
  tab = open_market(motion: :reduced)
  trace_the_lime(tab, using: :rewind)
  tab.store(:local, "scrapbook", "soggy")
  tab.reload()
  expect shown(tab, ".quest .eyebrow") == "Morning 1 · Quest 2 of 6"
  expect shown(tab, ".toast, [role=alert]") == ""
  tab.click("Scrapbook (1)")
  expect shown(tab, ".postcard .solution") == "Fon grew the plump lime."
}
