// The page as a whole. Most page tests ride through the first morning, in which Mae Noi serves Heng
// the red bowl at 6:19. Its lime came from Fon at 6:03, by way of Auntie Dao at 6:15.
import test_tabs { css }
import ./visitor { open_market, press_and_wait, shown }

with test_tabs

test "the morning opens on the first bowl of noodles, as it's served" {
  tab = open_market()
  expect shown(tab, ".clock") == "6:19"
  expect shown(tab, ".riding h2") == "Riding the red bowl"
  expect shown(tab, ".riding p") == "Mae Noi hands it to Heng."
  expect shown(tab, ".speech text") == "Mae Noi | Careful, it's hot!"
  expect shown(tab, ".hop") == "plump lime | rosy coin"
  expect tab.count(css(".boat")) == 16 and tab.count(css(".thing")) == 40
}

test "README.md's example goes from the opening to the first postcard" {
  set_time_limit(120s)
  tab = open_market()
  expect shown(tab, ".quest h2") == "Who grew the garnish?"
  tab.click("Hop onto the plump lime")
  press_and_wait(tab, "Rewind")
  expect shown(tab, ".clock, .riding p") == "6:15 | Auntie Dao hands it to Mae Noi."
  press_and_wait(tab, "Rewind")
  expect shown(tab, ".clock") == "6:03" and tab.is_visible("Found out! Fon grew the plump lime.")
  tab.click("Scrapbook (1)")
  expect shown(tab, ".postcard .solution") == "Fon grew the plump lime."
  expect tab.count(css(".postcard .chart")) == 1
}

test "the page stands up to random clicks, keys and reloads" {
  set_time_limit(240s)
  tab = open_market()
  tab.set_frame_rate(2)
  tab.run_random_steps(60)
}
