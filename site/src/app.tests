import test_tabs { css, open_tab }

with test_tabs

test "the house starts dark, with a room for each wire" {
  tab = open_tab("/")
  expect tab.count(css(".room")) == 15 and tab.count(css(".room.lit")) == 0
}
