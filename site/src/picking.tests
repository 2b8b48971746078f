// Picked ends stay picked until they're used or let go.
import test_tabs { BrowserTab, css }
import ./player { knots, open_house, picked, press_ends, readout, solder }

with test_tabs

// This leaves out the knot that's waiting to be soldered.
fn bundles(tab: BrowserTab) -> List<Text> {
  knots(tab, "cellar").filter(name => name.starts_with("Snip"))
}

test "freeing a clamp keeps the ends that it's wanted for, and clears the refusal" {
  tab = open_house(:bakery)
  solder(tab, ["1 2", "3 4 5", "6 7 8 9"])
  expect readout(tab).starts_with("There's no clamp left")
  tab.click("Snip 1 and 2")
  expect picked(tab) == "6 7 8 9" and bundles(tab) == ["Snip 3, 4 and 5"]
  expect readout(tab) == "Pick more ends, or solder these 4 together."
  tab.click("Solder")
  expect bundles(tab) == ["Snip 3, 4 and 5", "Snip 6, 7, 8 and 9"]
}

test "a knot can be pressed while one of its ends is picked, and that end stays picked" {
  tab = open_house(:mill)
  solder(tab, ["1 2 3"])
  press_ends(tab, "3 4")
  tab.click("Snip 1, 2 and 3")
  tab.click("Solder")
  expect bundles(tab) == ["Snip 3 and 4"]
}

test "X lets go only if it cuts something" {
  tab = open_house(:bakery)
  solder(tab, ["3 4 5"])
  press_ends(tab, "6 7")
  tab.press("x")
  expect picked(tab) == "6 7" and bundles(tab) == ["Snip 3, 4 and 5"]
  press_ends(tab, "5")
  tab.press("x")
  expect picked(tab) == "" and bundles(tab) == ["Snip 3 and 4"]
}

test "whichever ends are picked, a snip lets go only if it was of those ends, and cut one" {
  set_time_limit(120s)

  // 2 and 3 are in different bundles, and 5 and 6 are loose.
  var ends = List<Int>()
  for end in [2, 3, 5, 6] {
    if each(false, true) { ends.push(end) }
  }

  if ends.is_empty() { return }
  names = ends.map(end => "{end}").join(" ")
  tab = open_house(:cottage)
  solder(tab, ["1 2", "3 4"])
  press_ends(tab, names)
  expect bundles(tab) == ["Snip 1 and 2", "Snip 3 and 4"]

  if each("knot", "key") == "knot" {
    tab.click("Snip 1 and 2")
    expect picked(tab) == names and bundles(tab) == ["Snip 3 and 4"]
  } else {
    tab.press("x")
    cuts = ends.count(end => end <= 4)
    expect picked(tab) == (if cuts == 0 { names } else { "" }) and bundles(tab).size == 2 - cuts
  }
}

test "the waiting knot has a lead from each bundle that it would take in, and solders them all" {
  tab = open_house(:townhouse)
  solder(tab, ["1 2", "3 4", "5 6"])
  press_ends(tab, "2 5 7")
  expect tab.count(css(".lead")) == 2
  tab.click("Solder 1, 2, 5, 6 and 7")
  expect bundles(tab) == ["Snip 3 and 4", "Snip 1, 2, 5, 6 and 7"] and tab.count(css(".lead")) == 0
}

test "a double click on a knot doesn't solder the picked ends, but S then does" {
  set_time_limit(120s)
  tab = open_house(:cottage)
  solder(tab, ["2 3"])
  press_ends(tab, "1 4")
  tab.double_click("Snip 2 and 3")
  expect picked(tab) == "1 4" and bundles(tab).is_empty()
  tab.press("s")
  expect bundles(tab) == ["Snip 1 and 4"]
}
