// The keyboard shortcuts.
import test_tabs { css, wait }
import ./visitor { open_market, shown }

with test_tabs

test "the keyboard hops and rewinds" {
  tab = open_market()
  for key in ["h", "enter", "left"] { tab.press(key) }
  wait(4s)
  expect shown(tab, ".clock, .riding h2") == "6:15 | Riding the plump lime"
}

test "an arrow key on the slider doesn't set the clock running" {
  tab = open_market()
  tab.press_in("Time", "right")
  expect not tab.is_visible("Pause")
  wait(2s)
  expect shown(tab, ".clock") == "6:20"
}

test "the keys still work once the focused button has been disabled" {
  tab = open_market(motion: :reduced)
  tab.click("Rewind")
  tab.click("Rewind")
  expect tab.is_disabled("Rewind")
  tab.press("right")
  expect shown(tab, ".clock") == "6:07"
}

test "W hides the way, and shows it again" {
  tab = open_market()
  for hints in [0, 1] {
    tab.press("w")
    expect tab.count(css(".hint")) == hints
  }
}
