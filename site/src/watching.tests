import test_tabs { css, wait }
import ./player {
  climb, figures, go_to, knots, light_cottage, open_house, readout, start_over, start_watching,
  tags,
}

with test_tabs

test "the electrician lights the player's own wiring, in the target number of climbs" {
  tab = open_house(:mill)
  start_watching(tab)
  expect tab.is_disabled("End 1")
  wait(2m)
  expect readout(tab) == "She switches on, and the house is lit in 4 climbs."
  expect tags(tab, "cellar") == "I J L N E B K A H O F C G D M"
  expect figures(tab) == ["4", "4", "15/15"] and tab.count(css(".room.lit")) == 15

  tab.click("Done")
  expect figures(tab) == ["0", "4", "0/15"] and tab.count(css(".bulbs .lit")) == 0
}

test "the plan can be stepped through, and stepping pauses it" {
  tab = open_house(:cottage)
  light_cottage(tab)
  tab.click("Watch the electrician")
  for _ in 0..4 { tab.click("Next move") }
  wait(10s)
  expect readout(tab) == "A, D and F buzz together." and tab.texts(css(".buzzing")) == ["D", "F"]
  for _ in 0..3 { tab.click("Previous move") }
  expect readout(tab) == "She solders 2 and 3 together." and tab.is_visible("Move 1 of 20")
  expect knots(tab, "cellar") == ["Snip 2 and 3"] and tab.is_disabled("Snip 2 and 3")

  tab.click("Play")
  wait(2s)
  expect tab.is_visible("Move 2 of 20")
  tab.click("Done")
  expect tab.is_visible("Lit in 0 climbs!")
}

test "the playback introduces her job, tells each move, and stops at both ends" {
  tab = open_house(:cottage)
  start_watching(tab)
  tab.click("Pause")
  expect readout(tab)
    == "This is the job that set the target. She had the same wires and the same tools as you."
  expect tab.is_disabled("Previous move")

  var said = Map<Int, Text>()
  for move in 1..=20 {
    tab.click("Next move")
    said[move] = readout(tab)
  }

  expect said[3] == "Climb 1 takes her to the attic." and said[6] == "E is silent."
  expect said[10] == "She snips her old joints, so as to hear only the attic's."
  expect tab.is_disabled("Next move") and tab.is_disabled("Play")
}

test "the playback names each wire only once every end has its marks" {
  set_time_limit(120s)
  tab = open_house(:mill)
  start_watching(tab)
  while not readout(tab).starts_with("By her notes") { tab.click("Next move") }
  expect tab.count(css(".mark")) == 4 * 30 and tab.count(css(".mark.unknown")) == 0
  for _ in 0..2 { tab.click("Next move") }
  expect readout(tab) == "By her notes, 3 can only be L."
}

test "reloading after a look at the answer doesn't bring that wiring back" {
  tab = open_house(:cottage)
  start_watching(tab)
  tab.reload()
  light_cottage(tab)
  expect readout(tab).starts_with("Bang!")
}

test "going to another house ends the showing" {
  tab = open_house(:townhouse)
  start_watching(tab)
  wait(11s)
  go_to(tab, "Cottage")
  wait(10s)
  expect figures(tab) == ["0", "2", "0/6"] and tab.is_enabled("End 1")
}

test "starting over asks first" {
  tab = open_house(:cottage)
  climb(tab)
  tab.click(each("Start over", "Watch the electrician"))
  tab.click("Cancel")
  expect figures(tab)[0] == "1"
  start_over(tab)
  expect figures(tab)[0] == "0" and tab.is_visible("Climb up")
}
