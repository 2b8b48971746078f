// Taking back a slip.
import test_tabs { BrowserTab, css, open_tab, wait }
import ./player {
  climb, figures, flip_check, go_to, knots, light_cottage, make_first_trip, make_second_trip, marks,
  open_house, open_saved_text, picked, press_ends, readout, remark, solder, start_over,
  start_watching, tags, write_tags,
}

with test_tabs

// Presses the button, and returns what the toolbox then says, to a screen reader too.
fn undo(tab: BrowserTab) -> Text {
  tab.click("Undo")
  tab.texts(css(".toolbox [role=status]")).join("|")
}

fn tool(tab: BrowserTab) -> Text { tab.texts(css(".toolbox [aria-pressed=true]")).join(" ") }

test "each press goes one solder further back, and names its ends in order" {
  tab = open_house(:cottage)
  expect tab.is_disabled("Undo")
  solder(tab, ["2 3", "6 4 5"])
  expect undo(tab) == "Undid soldering 4, 5 and 6." and knots(tab, "cellar") == ["Snip 2 and 3"]
  expect undo(tab) == "Undid soldering 2 and 3." and knots(tab, "cellar").is_empty()
  expect tab.is_disabled("Undo") and figures(tab)[0] == "0"
}

test "the keys undo a merge and a snip of all or part of the floor" {
  tab = open_house(:townhouse)
  both: List<Text> = ["Snip 1 and 2", "Snip 3, 4 and 5"]
  solder(tab, ["1 2", "3 4 5", "2 3"])
  expect knots(tab, "cellar") == ["Snip 1, 2, 3, 4 and 5"]
  expect undo(tab) == "Undid soldering 2 and 3." and knots(tab, "cellar") == both

  tab.press("x")
  expect knots(tab, "cellar").is_empty()
  tab.press("u")
  expect readout(tab) == "Undid snipping 1, 2, 3, 4 and 5." and knots(tab, "cellar") == both

  press_ends(tab, "4")
  tab.click("Snip these")
  tab.press("ctrl+z")
  expect readout(tab) == "Undid snipping 4." and knots(tab, "cellar") == both
}

test "with nothing to undo, the keys don't even let go of the picked ends" {
  tab = open_house(:cottage)
  solder(tab, ["2 3"])
  climb(tab)
  tab.click("Iron")
  press_ends(tab, "A B")
  tab.press(each("u", "ctrl+z"))
  expect picked(tab) == "A B" and figures(tab)[0] == "1"
  expect readout(tab) == "Pick more ends, or solder these 2 together."
}

test "the keys undo nothing in a lit house" {
  tab = open_house(:cottage)
  light_cottage(tab)
  tab.press(each("u", "ctrl+z"))
  expect tab.is_visible("Lit in 0 climbs!") and figures(tab)[2] == "6/6"
}

test "there's no Undo while the electrician works" {
  tab = open_house(:manor)
  solder(tab, ["1 2"])
  expect tab.is_visible("Undo")
  start_watching(tab)
  wait(2s)
  tab.click("Pause")
  expect readout(tab).starts_with("She solders") and not tab.is_visible("Undo")

  // The player's own job has a move to undo, which another tab has made.
  solder(open_tab("/"), ["3 4"])
  shown = tab.screen()
  tab.press(each("u", "ctrl+z"))
  expect tab.screen() == shown
  tab.click("Done")
  expect knots(tab, "cellar") == ["Snip 3 and 4"]
}

test "the help lists Undo and its keys, which do nothing behind it" {
  tab = open_house(:cottage)
  solder(tab, ["2 3"])
  tab.click("How to play")
  expect tab.texts(css(".help li b")).has("Undo")
  keys = tab.texts(css(".help .shortcuts > *"))
  expect keys.filter(row => row.starts_with("Undo")) == ["Undo U", "Undo Ctrl Z"]
  tab.press("u")
  tab.click("Back to work")
  expect knots(tab, "cellar") == ["Snip 2 and 3"]
}

test "a snip names just the picked ends that were in a bundle, on the floor where it was" {
  tab = open_house(:cottage)
  climb(tab)
  tab.click("Iron")
  solder(tab, ["A B", "C D E"])
  press_ends(tab, "F D A")
  tab.click("Snip these")
  expect undo(tab) == "Undid snipping A and D."
  expect knots(tab, "attic") == ["Snip A and B", "Snip C, D and E"]
}

test "undoing a tag brings back those that it replaced, and one written again is passed over" {
  tab = open_house(:cottage)
  tab.click("Tags")
  press_ends(tab, "1 E 2 C 1 C")
  expect figures(tab)[2] == "1/6"
  expect undo(tab) == "Undid tagging 1–C." and tags(tab, "cellar") == "E C · · · ·"
  expect tool(tab) == "Tags"

  press_ends(tab, each("2", "C"))
  tab.click("Remove tag")
  expect undo(tab) == "Undid removing 2–C." and tags(tab, "cellar") == "E C · · · ·"
  press_ends(tab, "1 E")
  expect undo(tab) == "Undid tagging 2–C." and tags(tab, "cellar") == "E · · · · ·"
}

test "a refused move doesn't count, and an undo clears the refusal and the picked ends" {
  tab = open_house(:mill)
  knot = "Snip 1, 2, 3, 4, 5, 6, 7 and 8"
  solder(tab, ["1 2 3 4 5 6 7 8"])
  tab.click(knot)
  solder(tab, ["9 10", "11 12"])
  expect readout(tab).starts_with("There's no clamp left") and picked(tab) == "11 12"
  expect tab.count(css(".readout.danger")) == 1
  expect undo(tab) == "Undid soldering 9 and 10." and knots(tab, "cellar").is_empty()
  expect picked(tab) == "" and tab.count(css(".readout.danger")) == 0
  expect undo(tab) == "Undid snipping 1, 2, 3, 4, 5, 6, 7 and 8." and knots(tab, "cellar") == [knot]
}

test "a buzz that wasn't noted is passed over, and its reading goes" {
  tab = open_house(:cottage)
  solder(tab, ["2 3"])
  tab.click("Buzzer")
  press_ends(tab, "2")
  wait(1s)
  expect readout(tab) == "Bzzz! 2 is connected to 3." and tab.texts(css(".buzzing")) == ["3"]
  expect undo(tab) == "Undid soldering 2 and 3." and knots(tab, "cellar").is_empty()
  expect tab.count(css(".buzzing, .clipped")) == 0 and tool(tab) == "Buzzer"
}

test "the word on an undo stays until the player does something else" {
  tab = open_house(:cottage)
  solder(tab, ["2 3"])
  tab.click("Undo")
  wait(1m)
  expect readout(tab) == "Undid soldering 2 and 3."
  match each("End 1", "Tags", "Inn") {
    "Inn" => go_to(tab, "Inn")
    control => tab.click(control)
  }

  expect readout(tab).starts_with("Pick ")
}

test "the check follows an undo, which forfeits neither bulbs nor the seal" {
  tab = open_house(:cottage)
  flip_check(tab)
  make_first_trip(tab)
  press_ends(tab, "A B")
  tab.click("Tags")
  press_ends(tab, "1 B")
  expect remark(tab, "objection") == "Trip 1 rules out 1–B."
  expect undo(tab) == "Undid tagging 1–B." and remark(tab, "objection") == ""

  tab.click("Iron")
  solder(tab, ["A F"])
  expect undo(tab) == "Undid soldering A and F." and knots(tab, "attic").is_empty()
  expect knots(tab, "cellar") == ["Snip 2 and 3", "Snip 4, 5 and 6"]
  expect remark(tab, "tally") == "Your notes settle 1 of 6 wires." and tool(tab) == "Iron"

  make_second_trip(tab)
  tab.click("Snip all")
  press_ends(tab, "1 2")
  write_tags(tab, "E C B A F D")
  tab.click("Switch on")
  expect tab.is_visible("Lit in 2 climbs!") and tab.count(css(".award .lit")) == 3
  expect tab.is_visible("That earns this house its seal.") and not tab.is_visible("Undo")
}

test "a climb can't be undone, and nor can a note" {
  tab = open_house(:cottage)
  solder(tab, ["2 3"])
  climb(tab)
  expect tab.is_disabled("Undo")

  tab.click("Iron")
  solder(tab, ["A F"])
  expect not tab.is_disabled("Undo")
  tab.click("Buzzer")
  press_ends(tab, "B")
  expect tab.is_disabled("Undo")

  // Hearing the same group again adds no note.
  tab.click("Snip all")
  press_ends(tab, "C")
  expect undo(tab) == "Undid snipping A and F." and tab.is_disabled("Undo")
  expect figures(tab)[0] == "1" and marks(tab, "attic", 1) == "? 2 2 ? ? ?"
}

test "a fuse can't be undone, and going back to its tags doesn't let them be tried again" {
  tab = open_house(:cottage)
  write_tags(tab, "C E B A F D")
  tab.click("Switch on")
  expect tab.is_disabled("Undo")
  press_ends(tab, "1 E")
  expect undo(tab) == "Undid tagging 1–E." and figures(tab) == ["2", "2", "6/6"]
  expect tab.is_disabled("Undo") and tab.is_disabled("Switch on")
}

test "each house has its own moves to undo, from an old save and after a reload" {
  tab = open_saved_text(
    `{"first_seed":0,"house":"bakery","attempts":[["bakery",{"seed":0,"moves":[{"solder":[0,1,2]},{"solder":[3,4]}]}]]}`
  )
  go_to(tab, "Inn")
  expect tab.is_disabled("Undo")
  go_to(tab, "Bakery")
  expect undo(tab) == "Undid soldering 4 and 5."
  tab.reload()
  expect knots(tab, "cellar") == ["Snip 1, 2 and 3"] and not tab.is_disabled("Undo")
  start_over(tab)
  expect tab.is_disabled("Undo")
}

test "the keys still work once the focused button has undone the last move" {
  tab = open_house(:cottage)
  solder(tab, ["2 3"])
  tab.press_in("Undo", "enter")
  expect tab.is_disabled("Undo")
  tab.press("t")
  expect tool(tab) == "Tags"
}
