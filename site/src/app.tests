import test_tabs { css, open_tab }

with test_tabs

test "every boat and every thing is drawn" {
  tab = open_tab("/")
  expect tab.count(css(".boat")) == 16 and tab.count(css(".thing")) == 40
}
