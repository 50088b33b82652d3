// Running and stopping the clock, and what it reads when it's stopped.
import test_tabs { becomes_true, css, wait }
import ./visitor { go_to, open_market, press_and_wait, shown }

with test_tabs

test "Forward and Rewind stop at each handover, and then at the end of the morning" {
  set_time_limit(120s)
  tab = open_market()
  press_and_wait(tab, "Forward")
  expect shown(tab, ".clock, .riding p") == "6:37 | Heng hands it to Tam."
  press_and_wait(tab, "Rewind")
  press_and_wait(tab, "Rewind")
  expect shown(tab, ".clock, .riding p") == "6:07 | Old Kiet hands it to Mae Noi."
  press_and_wait(tab, "Rewind")
  expect shown(tab, ".clock, .riding p") == "6:00 | It's with Old Kiet, the potter."
  expect tab.is_disabled("Rewind") and tab.is_visible("Nothing to hop onto here.")
}

test "Rewind turns a running clock round" {
  tab = open_market()
  tab.click("Forward")
  wait(2s)
  expect shown(tab, ".clock") != "6:19"
  press_and_wait(tab, "Rewind")
  expect shown(tab, ".clock") == "6:19"
}

test "Pause, the slider and a hop each stop the clock" {
  tab = open_market()
  tab.click("Forward")
  match each(0..3) {
    0 => tab.click("Pause")
    1 => go_to(tab, "6:18")
    else => tab.click("Hop onto the rosy coin")
  }

  stopped_at = shown(tab, ".clock")
  wait(3s)
  expect shown(tab, ".clock") == stopped_at and tab.is_visible("Forward")
}

test "the clock waits while the help, the scrapbook or the notes are open" {
  tab = open_market()
  tab.click("Forward")
  tab.click(each("How to play", "Scrapbook (0)", "Field notes (1 of 40)"))
  tab.press("right")
  wait(3s)
  tab.click("Close")
  expect shown(tab, ".clock") == "6:19"
}

test "a rewind that's stopped as the clock reaches the clue's time offers the clue's hop" {
  set_time_limit(120s)
  tab = open_market()
  press_and_wait(tab, "Forward")
  tab.click("Rewind")
  expect becomes_true(30s, () => shown(tab, ".clock") == "6:19")
  tab.click(each("Pause", "Field notes (1 of 40)"))
  if tab.count(css("dialog")) == 1 { tab.click("Close") }
  wait(1s)
  expect shown(tab, ".clock, .hop, .hint")
    == "6:19 | plump lime | rosy coin | Hop onto the plump lime."
}

test "a clock that's paused as soon as a hop is offered reads that meeting's time" {
  set_time_limit(120s)
  tab = open_market()
  tab.click("Forward")
  expect becomes_true(30s, () => tab.is_visible("Hop onto the fish rumor"))
  tab.click("Pause")
  wait(1s)
  expect shown(tab, ".clock") == "6:37" and tab.is_visible("Hop onto the fish rumor")
  for time in ["6:36", "6:38"] {
    go_to(tab, time)
    expect shown(tab, ".clock, .hops") == "{time} | Nothing to hop onto here."
  }
}

// She could pause in any of these frames.
test "in every frame of a run through a meeting, the clock, the slider and the hops agree" {
  set_time_limit(120s)
  tab = open_market()
  tab.set_frame_rate(30)
  (from, button) = each(("6:18", "Forward"), ("6:20", "Rewind"))
  go_to(tab, from)
  for _ in 0..2 {
    tab.click(button)
    for _ in 0..25 {
      wait(33ms)
      reading = shown(tab, ".clock")
      expect tab.count(css(".hop")) == if reading == "6:19" { 2 } else { 0 }
      expect tab.value("Time") == "{reading.strip_prefix("6:") else panic("it ran too far")}000"
    }

    expect (shown(tab, ".clock") == "6:19") != tab.is_visible("Pause")
  }
}

test "paused just short of the answer's handover, one more Rewind answers at the same time" {
  set_time_limit(120s)
  tab = open_market()
  tab.click("Hop onto the plump lime")
  go_to(tab, "6:05")
  tab.click("Rewind")
  expect becomes_true(30s, () => shown(tab, ".clock") == "6:03")
  tab.click("Pause")
  expect shown(tab, ".clock, .solution, .hint") == "6:03 | Rewind to its first handover."

  press_and_wait(tab, "Rewind")
  expect shown(tab, ".clock, .solution, .hint") == "6:03 | Fon grew the plump lime."
}
