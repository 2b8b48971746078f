// What the check has against the tags.
import random
import test_tabs { BrowserTab, css }
import ./player {
  climb, description, figures, flip_check, make_first_trip, manor_after_two_trips, open_house,
  open_job, press_ends, readout, remark, solder, write_tags,
}
import ./rules/deduction/findings { Findings }
import ./rules/deduction/objections { objection }
import ./rules/ends { End, places }
import ./rules/houses { House }
import ./rules/job { Move }
import ./words/remarks

with test_tabs

// Returns the objection, and the tags that are struck out, with the attic's first.
fn doubts(tab: BrowserTab) -> List<Text> {
  [remark(tab, "objection"), tab.texts(css(".tag.ruled-out")).join(" ")]
}

test "a tag is ruled out by one trip, by all of them, or only along with another" {
  set_time_limit(120s)
  tab = manor_after_two_trips()
  flip_check(tab)
  tab.click("Tags")
  press_ends(tab, "1 B")
  expect doubts(tab) == ["Trip 1 rules out 1–B.", "1 B"]
  expect ["1", "B", "2"].map(end => description(tab, end))
    == ["Its tag is ruled out.", "Its tag is ruled out.", ""]
  press_ends(tab, "1 I")
  expect doubts(tab) == ["Trip 2 rules out 1–I.", "1 I"]
  press_ends(tab, "1 C")
  expect doubts(tab) == ["The trips together rule out 1–C.", "1 C"]
  press_ends(tab, "1 G")
  expect doubts(tab) == ["", ""]
  press_ends(tab, "2 N")
  expect doubts(tab) == ["These tags can't all be right.", ""]

  // A third trip with one buzz settles the rest.
  tab.click("Iron")
  solder(tab, ["1 2"])
  climb(tab)
  tab.click("Snip all")
  press_ends(tab, "G")
  expect remark(tab, "tally") == "Your notes settle 15 of 15 wires."
  expect doubts(tab) == ["Trip 3 rules out 2–N.", "2 N"]
}

test "all the ruled-out tags are marked, the lowest is named, and they still blow a fuse" {
  tab = open_house(:cottage)
  make_first_trip(tab)
  press_ends(tab, "A B")
  tab.click("Tags")
  press_ends(tab, "6 B 1 E 2 C 3 D 4 A 5 F")
  expect doubts(tab) == ["", ""]
  flip_check(tab)
  expect doubts(tab) == ["Trip 1 rules out 3–D.", "6 3 D B"]
  tab.click("Switch on")
  expect readout(tab).starts_with("Bang! 2 tags are wrong.") and figures(tab)[0] == "3"
}

test "tags that fit the notes can still be wrong, and the fuse is no evidence" {
  set_time_limit(120s)
  tab = manor_after_two_trips()
  flip_check(tab)
  write_tags(tab, "A N C M F K B O I G E D J L H")
  expect doubts(tab) == ["", ""]
  tab.click("Switch on")
  expect readout(tab).starts_with("Bang! 14 tags are wrong.")
  expect remark(tab, "tally") == "Your notes settle 1 of 15 wires." and doubts(tab) == ["", ""]
}

// The other tests of the search run in native code, but players get it from the page's JavaScript.
test "after thirty trips with a buzz on each, the page says what native code does" {
  set_time_limit(120s)
  var rng = random.new(0), moves = List<Move>()
  for _ in 0..30 {
    var ends = places(15)
    rng.shuffle(edit ends)
    for bundle in ends.chunks(3) { moves.push(:solder(bundle.sorted())) }
    moves.extend([:climb, :snip(places(15)), :buzz(rng.below(15))])
  }

  tab = open_job(:manor, 0, moves)
  var job = House.manor.job(0).after(moves)
  found = Findings(job.notes())
  flip_check(tab)
  expect remark(tab, "tally") == remarks.tally(found, false)
  expect remark(tab, "suspects") == remarks.broken_ends(found)

  tab.click("Tags")
  var said = Set<Text>()
  for attic in 0..5 {
    press_ends(tab, "1 {End { floor: :attic, place: attic }.name()}")
    job.apply(:tag(0, attic))
    expect remark(tab, "objection")
      == (objection(found, job.tags).map(doubt => remarks.explain(doubt)) else "")
    said.add(remark(tab, "objection"))
  }

  expect said.keys().any(words => words.starts_with("The trips together"))
}
