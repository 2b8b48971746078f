// What the check has against the tags.
import test_tabs { BrowserTab, css }
import ./player {
  climb, description, figures, flip_check, manor_after_two_trips, open_house, press_ends, readout,
  remark, solder, write_tags,
}

with test_tabs

// Returns the objection, and the tags that are struck out, with the attic's first.
fn doubts(tab: BrowserTab) -> List<Text> {
  [remark(tab, "objection"), tab.texts(css(".tag.ruled-out")).join(" ")]
}

test "a tag is ruled out by one trip, by all of them, or only along with another" {
  set_time_limit(120s)
  tab = manor_after_two_trips()
  flip_check(tab)
  tab.click("Tags")
  press_ends(tab, "1 B")
  expect doubts(tab) == ["Trip 1 rules out 1–B.", "1 B"]
  expect ["1", "B", "2"].map(end => description(tab, end))
    == ["Its tag is ruled out.", "Its tag is ruled out.", ""]
  press_ends(tab, "1 I")
  expect doubts(tab) == ["Trip 2 rules out 1–I.", "1 I"]
  press_ends(tab, "1 C")
  expect doubts(tab) == ["The trips together rule out 1–C.", "1 C"]
  press_ends(tab, "1 G")
  expect doubts(tab) == ["", ""]
  press_ends(tab, "2 N")
  expect doubts(tab) == ["These tags can't all be right.", ""]

  // A third trip with one buzz settles the rest.
  tab.click("Iron")
  solder(tab, ["1 2"])
  climb(tab)
  tab.click("Snip all")
  press_ends(tab, "G")
  expect remark(tab, "tally") == "Your notes settle 15 of 15 wires."
  expect doubts(tab) == ["Trip 3 rules out 2–N.", "2 N"]
}

test "all the ruled-out tags are marked, the lowest is named, and they still blow a fuse" {
  tab = open_house("cottage")
  solder(tab, ["2 3", "4 5 6"])
  climb(tab)
  press_ends(tab, "A B")
  tab.click("Tags")
  press_ends(tab, "6 B 1 E 2 C 3 D 4 A 5 F")
  expect doubts(tab) == ["", ""]
  flip_check(tab)
  expect doubts(tab) == ["Trip 1 rules out 3–D.", "6 3 D B"]
  tab.click("Switch on")
  expect readout(tab).starts_with("Bang! 2 tags are wrong.") and figures(tab)[0] == "3"
}

test "tags that fit the notes can still be wrong, and the fuse is no evidence" {
  set_time_limit(120s)
  tab = manor_after_two_trips()
  flip_check(tab)
  write_tags(tab, "A N C M F K B O I G E D J L H")
  expect doubts(tab) == ["", ""]
  tab.click("Switch on")
  expect readout(tab).starts_with("Bang! 14 tags are wrong.")
  expect remark(tab, "tally") == "Your notes settle 1 of 15 wires." and doubts(tab) == ["", ""]
}
