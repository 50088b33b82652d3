// The chart of a journey.
import test_tabs { css }
import ./visitor { go_to, open_market, shown }

with test_tabs

test "the chart draws the journey, with time across and the canal down" {
  tab = open_market()
  go_to(tab, "6:00")

  // 6:19 is 28.5 to the right of 6:00. At dawn the bowl is 34 east of Old Kiet, who's at 3000 of
  // 3840.
  path = tab.attribute(css(".strand"), "d") else panic("there's no strand")
  expect path.starts_with("M43.5 ") and path.ends_with("L15.0 104.8")

  go_to(tab, "6:07")
  tab.click("Hop onto the silver coin")
  expect shown(tab, ".journey h2") == "Your journey · 1 hop"
  expect tab.attribute(css(".chart"), "aria-label")
    == "A journey on the red bowl, then the silver coin"
}
