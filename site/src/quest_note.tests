import test_tabs { BrowserTab, css }
import ./visitor { follow_the_hints, go_to, open_market, open_without_motion, ride, shown }

with test_tabs

test "the first quest talks a newcomer through tracing the garnish" {
  set_time_limit(120s)
  tab = open_market()
  expect shown(tab, ".quest h2") == "Who grew the garnish?"
  expect shown(tab, ".clue")
    == "The plump lime meets the red bowl at 6:19. Ride it back to where it came from."
  expect shown(tab, ".progress strong, .hint") == "1 hop away | Hop onto the plump lime."
  expect shown(tab, ".hinted") == "plump lime"

  tab.click("Hop onto the plump lime")
  expect shown(tab, ".progress strong") == "You're on it!" and shown(tab, ".hinted") == "Rewind"
  ride(tab, "Rewind")
  expect shown(tab, ".solution") == ""
  ride(tab, "Rewind")
  expect shown(tab, ".riding p") == "Fon hands it to Auntie Dao."
  expect shown(tab, ".solution") == "Fon grew the plump lime."
  expect shown(tab, ".provenance") == "Fon → Auntie Dao → Mae Noi → Heng"
}

test "after wandering off, the hint leads back to the meeting" {
  tab = open_without_motion()
  go_to(tab, "6:07")
  tab.click("Hop onto the silver coin")
  go_to(tab, "6:00")
  expect shown(tab, ".progress strong, .hint") == "2 hops away | Go to 6:07, to meet the red bowl."
  expect tab.attribute(css(".hinted"), "aria-label") == "Go to 6:07"
  tab.click("Show the way")
  expect tab.count(css(".hint, .hinted")) == 0
}

test "an answer stays found when the camera moves on" {
  tab = open_without_motion()
  tab.click("Hop onto the plump lime")
  go_to(tab, "6:00")
  go_to(tab, "6:19")
  tab.click("Hop onto the red bowl")
  expect shown(tab, ".solution") == "Fon grew the plump lime." and tab.count(css(".hinted")) == 0
}

test "the next quest begins a new journey from where the camera is, with no hints" {
  tab = open_without_motion()
  follow_the_hints(tab)
  tab.click("Next quest")
  expect shown(tab, ".quest .eyebrow, .quest h2")
    == "Morning 1 · Quest 2 of 6 | Where does the money go?"
  expect shown(tab, ".clock, .riding h2") == "6:03 | Riding the plump lime"
  expect shown(tab, ".journey h2, .hint") == "Your journey · 0 hops"
}

test "the hints answer all six quests, and then there's another morning" {
  set_time_limit(120s)
  tab = open_without_motion()
  for _ in 0..6 {
    follow_the_hints(tab)
    tab.click(css(".quest button"))
  }

  tab.click("Come back tomorrow")
  expect shown(tab, ".quest .eyebrow") == "Morning 2 · Quest 1 of 6"
  tab.reload()
  expect shown(tab, ".quest .eyebrow") == "Morning 2 · Quest 1 of 6"
  expect tab.is_visible("Scrapbook (6)") and tab.count(css(".earned")) == 0
}
