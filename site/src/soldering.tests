import test_tabs { css, open_tab, wait }
import ./player { figures, go_to, knots, open_house, press_ends, readout, solder }

with test_tabs

test "bundles are soldered, added to and snipped" {
  tab = open_house(:cottage)
  solder(tab, ["1 2", "6 4", "4 5"])
  expect knots(tab, "cellar") == ["Snip 1 and 2", "Snip 4, 5 and 6"]

  press_ends(tab, "5")
  expect tab.is_disabled("Solder")
  tab.click("Snip these")
  tab.click("Snip 1 and 2")
  expect knots(tab, "cellar") == ["Snip 4 and 6"]
  tab.click("Snip all")
  expect knots(tab, "cellar").is_empty() and tab.is_disabled("Snip all")
}

test "the wires of a bundle are drawn to one knot, and the others hang straight" {
  tab = open_house(:cottage)
  solder(tab, ["2 5"])
  expect tab.count(css(".cellar .sleeve.bare")) == 4
  for x in [220, 660] {
    expect tab.count(css(".cellar .sleeve[d^='M{x}'][d*=' 440']")) == 1
  }
}

test "a double click on the waiting knot solders it, and doesn't snip it again" {
  tab = open_house(:cottage)
  press_ends(tab, "1 2 3 2")
  tab.double_click("Solder 1 and 3")
  expect knots(tab, "cellar") == ["Snip 1 and 3"]
}

test "a bundle that the toolbox can't make is refused, and can be put right" {
  tab = open_house(:inn)
  solder(tab, ["1 2 3"])
  expect readout(tab) == "This iron can only join two ends."
  press_ends(tab, "3")
  tab.click("Solder")
  expect knots(tab, "cellar") == ["Snip 1 and 2"]

  go_to(tab, "Bakery")
  solder(tab, ["1 2", "3 4", "5 6"])
  expect readout(tab) == "There's no clamp left on this floor. Snip a bundle, or add to one."
}

test "a climb waits for a half-made bundle, counts once, and leaves the cellar out of reach" {
  tab = open_house(:cottage)
  solder(tab, ["1 2"])
  press_ends(tab, "3 4")
  expect tab.is_disabled("End A") and not tab.is_visible("Climb up")
  tab.click("Let go")
  tab.double_click("Climb up")
  wait(1s)
  expect figures(tab) == ["1", "2", "0/6"] and tab.texts(css(".cellar .knot")) == ["2"]
  expect tab.name_of(css(".tinkerer")) == "Standing in the attic"
  expect tab.is_disabled("End 1") and tab.is_disabled("Snip 1 and 2") and tab.is_enabled("End A")
  expect tab.count(css(".wire-end[aria-pressed=true]")) == 0
}

test "ends that are picked in a large house are let go on the way to a small one" {
  tab = open_house(:townhouse)
  press_ends(tab, "14 15")
  go_to(each(tab, open_tab("/")), "Cottage")
  expect tab.count(css(".cellar .sleeve.bare")) == 6 and tab.is_visible("Climb up")
}
