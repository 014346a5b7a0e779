import test_tabs { css, open_tab }

with test_tabs

test "the first staircase has four bars and one switch" {
  tab = open_tab("/")
  expect tab.count(css(".bar")) == 4 and tab.count(css(".blade")) == 1
}
