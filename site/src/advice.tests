import test_tabs { css }
import ./player {
  advice, climb, go_to, light_cottage, make_first_trip, make_second_trip, marks, open_house,
  press_ends, solder, start_over,
}

with test_tabs

test "doing as the coach says lights the cottage in two climbs" {
  tab = open_house(:cottage)
  expect advice(tab).contains("Solder 2 and 3 together, and then 4, 5 and 6.")
  solder(tab, ["2 3", "4 5 6"])
  expect advice(tab).ends_with("Climb up.")
  climb(tab)
  expect advice(tab).starts_with("Buzz each end")
  press_ends(tab, "A B E")
  expect advice(tab).ends_with("solder A, B and E together, and then C and D.")
  tab.click("Iron")
  solder(tab, ["A B E", "C D"])
  expect advice(tab).ends_with("Take the stairs to the cellar.")
  climb(tab)
  expect advice(tab).contains("Snip them all")
  tab.click("Snip all")
  press_ends(tab, "1 2 5")
  expect advice(tab).contains("Take the tags")

  expect [marks(tab, "attic", 1), marks(tab, "attic", 2)] == ["3 2 2 3 1 3", "3 3 2 2 3 1"]
  expect [marks(tab, "cellar", 1), marks(tab, "cellar", 2)] == ["1 2 2 3 3 3", "3 2 3 3 1 2"]
  light_cottage(tab)
  expect tab.is_visible("Lit in 2 climbs!") and advice(tab) == ""
}

test "the coach doesn't say to tag if the first trip was never buzzed" {
  tab = open_house(:cottage)
  make_first_trip(tab)
  make_second_trip(tab)
  tab.click("Snip all")
  press_ends(tab, "1 2 5")
  expect advice(tab).ends_with("solder 1, 2 and 5 together, and then 3 and 6.")
}

test "hints come one at a time, and asking in one house doesn't spoil the next" {
  tab = open_house(:townhouse)
  expect advice(tab) == ""
  tab.click("Give me a hint")
  expect advice(tab) == "1 + 2 + 3 + 4 + 5 = 15."
  tab.click("Another hint")
  expect tab.count(css(".advice p")) == 2 and tab.count(css(".advice button")) == 0
  go_to(tab, "Inn")
  expect advice(tab) == ""
}

test "the hints that were asked for outlast starting over, but not a change of house" {
  tab = open_house(:school)
  for label in ["Give me a hint", "Another hint", "Another hint"] { tab.click(label) }
  hints = advice(tab)
  expect tab.count(css(".advice p")) == 3 and tab.count(css(".advice button")) == 0
  start_over(tab)
  expect advice(tab) == hints
  go_to(tab, "Inn")
  go_to(tab, "School")
  expect advice(tab) == "" and tab.is_visible("Give me a hint")
}

test "the coach has a stray joint snipped, since soldering over it would merge the bundles" {
  tab = open_house(:cottage)
  make_first_trip(tab)
  press_ends(tab, "A B E")
  tab.click("Iron")
  solder(tab, ["B C"])
  expect advice(tab).starts_with("The bundle of B and C is in the way")

  // Part of a bundle that the coach wants isn't in the way.
  tab.click("Snip B and C")
  solder(tab, ["A B"])
  expect advice(tab).ends_with("solder A, B and E together, and then C and D.")
}
