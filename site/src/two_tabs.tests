// All tabs share one game, and one can be behind it: it may have been frozen, or have had a
// question open.
import json
import test_tabs { BrowserTab, css, open_blank_tab, open_tab, wait }
import ./player {
  climb, figures, go_to, knots, light_cottage, open_house, press_ends, readout, save_key,
  saved_text, solder, start_over,
}
import ./rules/ends { End }
import ./rules/houses { House }
import ./rules/job { Move }
import ./rules/progress { Progress }

with test_tabs

// Takes some steps in another tab, whose saves `tab` isn't told of.
fn unheard_by(tab: BrowserTab, steps: fn(BrowserTab)) {
  other = open_blank_tab(browser: "other")
  for key in tab.stored_keys(:local) { other.store(:local, key, tab.stored(:local, key)) }
  other.visit("/")
  steps(other)
  tab.store(:local, save_key, saved_text(other), is_heard: false)
}

// Tells the tab of a whole job in the cottage in one go, as when it wakes after being frozen.
fn hear_at_once(tab: BrowserTab, moves: [Move]) {
  var progress = Progress(0)
  for move in moves { progress.make(progress.snapshot(), move, 2) }
  tab.store(:local, save_key, json.encode(progress))
}

test "playing a lit house again doesn't wipe the job that another tab has gone on to" {
  tab = open_house(:cottage)
  light_cottage(tab)
  unheard_by(tab, other => {
    go_to(other, "Inn")
    solder(other, ["1 2"])
    climb(other)
  })

  tab.click("Play again")
  expect tab.is_visible("The Inn") and figures(tab) == ["1", "2", "0/15"]
  expect knots(tab, "cellar") == ["Snip 1 and 2"]
}

test "a climb in one house isn't charged to another, and the next one counts" {
  tab = open_house(:cottage)
  unheard_by(tab, other => go_to(other, "Inn"))
  climb(tab)
  expect tab.is_visible("The Inn") and figures(tab) == ["0", "2", "0/15"]
  expect tab.has_text(css("body"), "That wasn't done, since another tab has changed the game.")
  climb(tab)
  expect figures(tab) == ["1", "2", "0/15"]
}

test "ends that were picked in the cellar aren't soldered in the attic" {
  tab = open_house(:cottage)
  unheard_by(tab, other => climb(other))
  solder(tab, ["1 2"])
  expect tab.is_visible("Climb down") and tab.count(css(".knot")) == 0
}

test "the buzzer isn't clipped to an end of a house that the player has left" {
  tab = open_house(:inn)
  tab.click("Buzzer")
  unheard_by(tab, other => go_to(other, "Cottage"))
  press_ends(tab, each("2", "15"))
  expect tab.is_visible("The Cottage") and tab.count(css(".clipped")) == 0
}

test "a question about one job can't wipe the next in the same house" {
  (question, answer) = each(("Start over", "Rewire"), ("Watch the electrician", "Watch"))
  tab = open_house(:cottage)
  tab.click(question)
  other = open_tab("/")
  start_over(other)
  climb(other)

  tab.click(answer)
  expect figures(other) == ["1", "2", "0/6"] and tab.is_visible("Climb down")
}

test "an undo doesn't take back a move that this tab hasn't seen, and the next one counts" {
  tab = open_house(:cottage)
  solder(tab, ["1 2"])
  unheard_by(tab, other => solder(other, ["3 4"]))
  tab.click("Undo")
  expect knots(tab, "cellar") == ["Snip 1 and 2", "Snip 3 and 4"]
  expect tab.has_text(css("body"), "That wasn't done, since another tab has changed the game.")
  expect readout(tab).starts_with("Pick two or more ends")
  tab.click("Undo")
  expect readout(tab) == "Undid soldering 3 and 4." and knots(tab, "cellar") == ["Snip 1 and 2"]
}

test "an undo doesn't reach past another tab's climb, or into the house that it has gone to" {
  tab = open_house(:inn)
  solder(tab, ["1 2"])
  go_to(tab, "Cottage")
  solder(tab, ["1 2"])
  has_climbed = each(true, false)
  unheard_by(tab, other => if has_climbed { climb(other) } else { go_to(other, "Inn") })
  before = saved_text(tab)
  tab.click("Undo")
  expect saved_text(tab) == before and tab.is_disabled("Undo") == has_climbed
}

test "two tabs undo the same moves, and the word on an undo goes when the other moves" {
  tab = open_house(:cottage)
  other = open_tab("/")
  solder(tab, ["1 2", "3 4"])
  tab.click("Undo")
  expect readout(tab) == "Undid soldering 3 and 4."
  other.click("Undo")
  expect readout(other) == "Undid soldering 1 and 2." and knots(tab, "cellar").is_empty()
  expect readout(tab).starts_with("Pick two or more ends") and tab.is_disabled("Undo")
}

test "a silence doesn't outlast a joint that another tab makes on the other floor" {
  tab = open_house(:cottage)
  tab.click("Buzzer")
  press_ends(tab, "2")
  expect readout(tab) == "Silence. Nothing here is connected to 2."

  // The wires are 2–C and 3–B.
  hear_at_once(tab, [:climb, :solder([1, 2]), :climb])
  expect readout(tab).starts_with("Pick an end in the cellar.")
}

test "any reading that's still shown is true, whatever another tab does on either floor" {
  set_time_limit(120s)
  var moves: List<Move> = [:climb, :solder([2, 4]), :climb, :buzz(1)]
  tab = open_house(:cottage)
  hear_at_once(tab, moves)
  tab.click("Buzzer")
  press_ends(tab, "2")
  wait(1s)
  expect tab.texts(css(".clipped, .buzzing")) == ["1", "2"]

  changes: List<Move> = [:buzz(0), :solder([1, 2]), :snip([2])]
  moves.push(each(changes))
  for _ in 0..each(0..=2) { moves.extend([each(changes), :climb]) }
  hear_at_once(tab, moves)

  job = House.cottage.job(0).after(moves)
  glowing = tab.texts(css(".clipped, .buzzing"))
  expect glowing.is_empty()
    or glowing == job.buzzing(1).map(place => End { floor: job.floor(), place }.name())
}

test "two tabs work on the same job, and it outlasts a reload" {
  tab = open_house(:townhouse)
  other = open_tab("/")
  press_ends(tab, "1 2")
  solder(other, ["3 4"])
  tab.click("Solder")
  press_ends(tab, "14 15")
  climb(other)
  expect tab.count(css(".wire-end[aria-pressed=true]")) == 0

  tab.reload()
  expect knots(tab, "cellar") == ["Snip 3 and 4", "Snip 1 and 2"] and tab.is_visible("Climb down")
}

test "the first move counts when nothing is saved yet, in either of two tabs" {
  tabs = [open_tab("/"), open_tab("/")]
  solder(tabs[each(0, 1)], ["1 2"])
  for tab in tabs { expect knots(tab, "cellar") == ["Snip 1 and 2"] }
}

test "a question about one house can't wipe another" {
  tab = open_house(:cottage)
  tab.click("Start over")
  other = open_tab("/")
  go_to(other, "Inn")
  climb(other)
  tab.click("Rewire")
  expect figures(other) == ["1", "2", "0/15"]
}

test "the buzzing stops when another tab snips the joint" {
  tab = open_house(:cottage)
  solder(tab, ["2 3"])
  tab.click("Buzzer")
  press_ends(tab, "2")
  wait(1s)
  expect tab.texts(css(".buzzing")) == ["3"]
  open_tab("/").click("Snip all")
  expect tab.count(css(".buzzing")) == 0
}
