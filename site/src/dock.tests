// The hop buttons. Forward and Rewind are tested in playback.tests.
import test_tabs
import ./visitor { open_market, shown }

with test_tabs

test "a double click hops once, though another hop's button moves under the pointer" {
  tab = open_market(motion: :reduced)
  tab.double_click("Hop onto the plump lime")
  expect shown(tab, ".riding h2, .journey h2") == "Riding the plump lime | Your journey · 1 hop"
}
