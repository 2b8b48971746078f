// The keyboard's shortcuts. Those for Undo are in undoing.tests.
import test_tabs
import ./player { figures, knots, open_house, picked, press_ends, readout, solder, start_watching }

with test_tabs

test "the keys solder, climb and change tools, but don't climb away from picked ends" {
  tab = open_house(:cottage)
  tab.press_in("End 2", "enter")
  tab.press_in("End 3", "enter")
  tab.press("c")
  expect figures(tab)[0] == "0"
  tab.press("s")
  tab.press("c")
  expect knots(tab, "cellar") == ["Snip 2 and 3"] and figures(tab)[0] == "1"

  tab.press("t")
  press_ends(tab, "B")
  expect readout(tab) == "Which end in the cellar is the same wire as B?"
  tab.press("escape")
  expect readout(tab).starts_with("Pick an end on each floor")
}

test "X and C do nothing with the tags in hand, and nor does S with one end picked" {
  tab = open_house(:cottage)
  solder(tab, ["2 3"])
  for letter in ["t", "x", "c"] { tab.press(letter) }
  expect knots(tab, "cellar") == ["Snip 2 and 3"] and figures(tab)[0] == "0"
  tab.press("b")
  expect readout(tab) == "Pick an end in the cellar. The buzzer tries it against all the others."

  tab.press("i")
  press_ends(tab, "1")
  tab.press("s")
  expect picked(tab) == "1" and knots(tab, "cellar") == ["Snip 2 and 3"]
}

test "the keys do nothing behind the help, or while the electrician works" {
  tab = open_house(:cottage)
  tab.click("How to play")
  tab.press("c")
  tab.click("Back to work")
  expect figures(tab)[0] == "0"

  start_watching(tab)
  tab.press("c")
  tab.click("Done")
  expect figures(tab)[0] == "0"
}
