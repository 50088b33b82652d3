// "How to play".
import test_tabs { css }
import ./visitor { open_market }

with test_tabs

test "the help explains the notes, and gives their key" {
  set_time_limit(120s)
  tab = open_market(motion: :reduced)
  tab.click("How to play")
  for words in [
    "Your field notes have",
    "“Lead me there”",
    "press one of its meetings",
    "Open the field notes",
  ] {
    expect tab.has_text(css("dialog"), words)
  }
}
