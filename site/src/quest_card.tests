// The quests' clues, hints and answers.
import test_tabs { css }
import ./visitor { follow_the_hints, go_to, open_market, press_and_wait, shown, trace_the_lime }

with test_tabs

test "the first quest talks a newcomer through tracing the garnish" {
  set_time_limit(120s)
  tab = open_market()
  expect shown(tab, ".quest h2") == "Who grew the garnish?"
  expect shown(tab, ".clue")
    == "The plump lime meets the red bowl at 6:19. Ride it back to where it came from."
  expect shown(tab, ".progress strong, .hint") == "1 hop away | Hop onto the plump lime."
  expect shown(tab, ".hinted") == "plump lime"

  tab.click("Hop onto the plump lime")
  expect shown(tab, ".progress strong") == "You're on it!" and shown(tab, ".hinted") == "Rewind"
  press_and_wait(tab, "Rewind")
  expect shown(tab, ".solution") == ""
  press_and_wait(tab, "Rewind")
  expect shown(tab, ".riding p") == "Fon hands it to Auntie Dao."
  expect shown(tab, ".solution") == "Fon grew the plump lime."
  expect shown(tab, ".provenance") == "Fon → Auntie Dao → Mae Noi → Heng"
}

test "after wandering off, the hint leads back to the meeting" {
  tab = open_market(motion: :reduced)
  go_to(tab, "6:07")
  tab.click("Hop onto the silver coin")
  go_to(tab, "6:00")
  expect shown(tab, ".progress strong, .hint") == "2 hops away | Go to 6:07, to meet the red bowl."
  expect tab.attribute(css(".hinted"), "aria-label") == "Go to 6:07"
  tab.click("Show the way")
  expect tab.count(css(".hint, .hinted")) == 0
}

test "an answer stays found when the camera moves on" {
  tab = open_market(motion: :reduced)
  tab.click("Hop onto the plump lime")
  go_to(tab, "6:00")
  go_to(tab, "6:19")
  tab.click("Hop onto the red bowl")
  expect shown(tab, ".solution") == "Fon grew the plump lime." and tab.count(css(".hinted")) == 0
}

test "the next quest begins a new journey from where the camera is, with no hints" {
  tab = open_market(motion: :reduced)
  follow_the_hints(tab)
  tab.click("Next quest")
  expect shown(tab, ".quest .eyebrow, .quest h2")
    == "Morning 1 · Quest 2 of 6 | Where does the money go?"
  expect shown(tab, ".clock, .riding h2") == "6:03 | Riding the plump lime"
  expect shown(tab, ".journey h2, .hint") == "Your journey · 0 hops"
}

// Each quest's quoted rumor, the handover that it ends at, and its answer.
pub const first_morning: List<(Text, Text, Text)> = [
  ("", "Fon hands it to Auntie Dao.", "Fon grew the plump lime."),
  ("", "Mali hands it to Heng.", "The sooty coin ends up with Heng."),
  ("", "Pim hands it to Big Lek.", "Pim made the blue bowl."),
  (
    "“A catfish is running the ferry now!”",
    "Tam whispers it to Heng.",
    "Tam started it, and only said: “A catfish bumped my paddle.”",
  ),
  ("", "Nok hands it to Yot.", "Yot takes the white lotus home."),
  (
    "“A sheet blew off my washing line.”",
    "Mae Noi whispers it to Uncle Chai.",
    "By the time it reaches Uncle Chai: “Nine ghosts rang the temple bell!”",
  ),
]

test "the hints answer all six quests, and then there's another morning" {
  set_time_limit(120s)
  tab = open_market(motion: :reduced)
  for (overheard, handover, solution) in first_morning {
    expect shown(tab, ".overheard") == overheard
    follow_the_hints(tab)
    expect shown(tab, ".riding p") == handover and shown(tab, ".solution") == solution
    tab.click(css(".quest button"))
  }

  tab.click("Begin the next morning")
  expect shown(tab, ".quest .eyebrow") == "Morning 2 · Quest 1 of 6"
  tab.reload()
  expect shown(tab, ".quest .eyebrow") == "Morning 2 · Quest 1 of 6"
  expect tab.is_visible("Scrapbook (6)") and tab.count(css(".earned")) == 0

  follow_the_hints(tab)
  tab.click("Scrapbook (7)")
  expect shown(tab, ".postcard .eyebrow").starts_with("Morning 2 · 1 hop")
}

test "a hop that lands on the answer finds it at once" {
  tab = open_market()
  for (time, thing) in [
    ("6:19", "rosy coin"), ("6:09", "iced tea"), ("8:31", "sooty coin"), ("6:03", "plump lime"),
  ] {
    go_to(tab, time)
    expect shown(tab, ".solution") == ""
    tab.click("Hop onto the {thing}")
  }

  expect shown(tab, ".solution") == "Fon grew the plump lime."
}

test "the second quest's hints run the coin forward, and only its last handover answers it" {
  tab = open_market(motion: :reduced)
  trace_the_lime(tab, using: :rewind)
  tab.click("Next quest")
  tab.click("Show the way")
  expect shown(tab, ".clue")
    == "The sooty coin meets the plump lime at 6:03. Ride it on to where it ends up."

  tab.click("Hop onto the sooty coin")
  expect shown(tab, ".hinted, .hint") == "Forward | Go forward to its last handover."
  tab.click("Forward")
  expect shown(tab, ".clock, .solution") == "6:49"
  tab.click("Forward")
  expect shown(tab, ".clock, .solution, .provenance")
    == "8:31 | The sooty coin ends up with Heng. | Auntie Dao → Fon → Mali → Heng"
}
