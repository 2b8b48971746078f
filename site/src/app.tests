import test_tabs { css, open_tab }
import ./player { figures, go_to, open_house }

with test_tabs

test "a first visit starts in the dark cottage" {
  tab = open_tab("/")
  expect tab.is_visible("The Cottage") and figures(tab) == ["0", "2", "0/6"]
  expect tab.count(css(".room")) == 6 and tab.count(css(".room.lit")) == 0
}

test "each house shows its own target, and the chosen one is remembered" {
  tab = open_house("cottage")
  for (title, target) in [
    ("Townhouse", 2), ("Bakery", 3), ("Inn", 2), ("School", 3), ("Mill", 4), ("Manor", 2),
  ] {
    go_to(tab, title)
    expect figures(tab) == ["0", "{target}", "0/15"] and tab.count(css(".room")) == 15
  }

  tab.reload()
  expect tab.is_visible("The Manor")
}

test "a save that can't be read starts a new game" {
  expect open_house("lighthouse").is_visible("The Cottage")
}
