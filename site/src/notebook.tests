import test_tabs { css }
import ./player { climb, manor_after_two_trips, open_house, press_ends, solder }

with test_tabs

// The inn's first wires are 1–N, 2–O, 3–B, 4–I and 5–C.
test "the notebook keeps bundles of one size apart, and shows the tags on their ends" {
  tab = open_house(:inn)
  solder(tab, ["2 3", "4 5", "6 7", "8 9", "10 11", "12 13", "14 15"])
  expect tab.count(css(".notebook li")) == 0
  climb(tab)
  press_ends(tab, "I O N")
  expect tab.texts(css(".notebook li")).join("|")
    == "1|2, 3|4, 5|6, 7|8, 9|10, 11|12, 13|14, 15|N|B, O|C, I|10 not noted"

  tab.click("Tags")
  press_ends(tab, "1 N")
  expect tab.texts(css(".notebook .name:has(sup)")) == ["1N", "N1"]
}

test "commas keep the numbers in a group apart" {
  expect manor_after_two_trips().texts(css(".entry:last-child ul:last-child li"))
    == ["11", "1, 15", "3, 8", "4, 10", "6, 13", "2, 7, 12", "5, 9, 14"]
}

test "pointing at a name picks out its tag's other end and thread, and its own floor's marks" {
  tab = open_house(:cottage)
  solder(tab, ["2 3"])
  climb(tab)
  press_ends(tab, "B")
  tab.click("Tags")
  press_ends(tab, "2 C 3 B")
  tab.hover(css(".notebook .name", text: "2C"))
  expect tab.texts(css(".notebook .pointed")) == ["2C", "C2"]

  // The second of six ends is 220 along the row.
  expect tab.count(css(".thread")) == 2 and tab.count(css(".thread.pointed")) == 1
  expect tab.count(css(".thread.pointed[d^='M220 ']")) == 1
  expect tab.count(css(".cellar .companion:is(:nth-child(2), :nth-child(3))")) == 2
  expect tab.count(css(".companion")) == 2
}
