// What the scrapbook shows. shelf.tests has how it's saved, and note_keeping.tests has its seals.
import test_tabs { css }
import ./visitor { open_market, shown, trace_the_lime }

with test_tabs

test "an empty scrapbook says how to fill it" {
  tab = open_market()
  tab.click("Scrapbook (0)")
  expect tab.has_text(css("dialog"), "There's nothing here yet.")
  tab.click("Close")
  expect tab.count(css("dialog")) == 0
}

test "a postcard has a star for the shortest way" {
  tab = open_market()
  trace_the_lime(tab)
  tab.click("Scrapbook (1)")
  expect shown(tab, ".postcard .eyebrow") == "Morning 1 · 1 hop ★ shortest way"
  expect shown(tab, ".postcard h3, .postcard .solution")
    == "Who grew the garnish? | Fon grew the plump lime."
}

test "a postcard records a detour, but nothing that came after the answer" {
  tab = open_market()
  tab.click("Hop onto the rosy coin")
  trace_the_lime(tab)
  tab.click(css(".hop"))
  tab.click("Scrapbook (1)")
  expect shown(tab, ".postcard .eyebrow") == "Morning 1 · 2 hops"
  expect shown(tab, ".ridden li") == "red bowl | rosy coin | plump lime"
  expect tab.count(css(".postcard .strand")) == 3
}
