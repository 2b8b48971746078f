// The house has room for the marks of five trips, and earlier ones are only in the notebook.
import test_tabs { BrowserTab, css }
import ./player {
  advice, climb, light_cottage, make_first_trip, make_second_trip, marks, open_house, press_ends,
  start_over,
}

with test_tabs

const all_letters = "A B C D E F"
const all_numbers = "1 2 3 4 5 6"

fn left_off(tab: BrowserTab) -> List<Text> { tab.texts(css(".left-off")) }

test "after many trips, the oldest marks are only in the notebook" {
  tab = open_house(:cottage)
  for _ in 0..6 { climb(tab) }
  expect marks(tab, "cellar", 1) == "" and marks(tab, "attic", 2) == "1 1 1 1 1 1"
  expect tab.count(css(".notebook .entry")) == 6
}

test "the coach sends the player to the notebook when the marks that matter are left off" {
  tab = open_house(:cottage)
  make_first_trip(tab)
  press_ends(tab, all_letters)
  climb(tab)
  tab.click("Snip all")
  for _ in 0..3 { climb(tab) }
  press_ends(tab, all_letters)
  make_second_trip(tab)
  press_ends(tab, all_numbers)
  expect advice(tab)
    == "Your notes tell the wires apart, but the marks on the house aren't enough. See the notebook for the earlier trips' group sizes, then tag and switch on."
  expect left_off(tab) == List.filled(2, "Trip 1 is only in the notebook.")
  light_cottage(tab)
  expect tab.is_visible("Lit in 6 climbs!")
}

test "the coach keeps to the marks on the house when they're enough, though a trip is left off" {
  tab = open_house(:cottage)
  for _ in 0..4 { climb(tab) }
  tab.click("Iron")
  make_first_trip(tab)
  press_ends(tab, all_letters)
  make_second_trip(tab)
  tab.click("Snip all")
  press_ends(tab, all_numbers)
  expect advice(tab)
    == "A wire has the same marks at both ends, and now no two wires are alike. Take the tags, match them up, and switch on."
  expect left_off(tab) == List.filled(2, "Trip 1 is only in the notebook.")
}

test "both floors name the trips whose marks are left off, until the house is started over" {
  tab = open_house(:manor)
  for _ in 0..5 { climb(tab) }
  expect left_off(tab).is_empty()
  for trips in ["Trip 1 is", "Trips 1 and 2 are", "Trips 1 to 3 are"] {
    climb(tab)
    expect left_off(tab) == List.filled(2, "{trips} only in the notebook.")
  }

  start_over(tab)
  expect left_off(tab).is_empty()
}
