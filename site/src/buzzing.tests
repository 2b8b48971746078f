// The cottage's wires are 1–E, 2–C, 3–B, 4–A, 5–F and 6–D.
import test_tabs { css, wait }
import ./player { climb, go_to, make_first_trip, marks, open_house, press_ends, readout, solder }

with test_tabs

test "the buzzer finds the cellar's bundles in the attic, and marks their sizes" {
  tab = open_house(:cottage)
  make_first_trip(tab)
  expect marks(tab, "cellar", 1) == "1 2 2 3 3 3" and marks(tab, "attic", 1) == "? ? ? ? ? ?"

  press_ends(tab, "D")
  wait(1s)
  expect readout(tab) == "Bzzz! D is connected to A and F."
  expect tab.texts(css(".clipped")) == ["D"] and tab.texts(css(".buzzing")) == ["A", "F"]

  press_ends(tab, "E")
  wait(1s)
  expect readout(tab) == "Silence. Nothing here is connected to E."
  expect tab.count(css(".buzzing")) == 0 and marks(tab, "attic", 1) == "3 ? ? 3 1 3"

  color_of_a = tab.attribute(css(".attic .mark:nth-child(1)"), "style")
  expect color_of_a == tab.attribute(css(".cellar .mark:nth-child(4)"), "style")
  expect color_of_a != tab.attribute(css(".cellar .mark:nth-child(2)"), "style")
}

test "the buzzer sounds through both floors' joints, and that's only noted once they're snipped" {
  tab = open_house(:cottage)
  solder(tab, ["2 3"])
  climb(tab)
  tab.click("Iron")
  solder(tab, ["E C", "B D"])
  climb(tab)

  press_ends(tab, "1")
  expect readout(tab).starts_with("Bzzz! 1 is connected to 2, 3 and 6. That isn't noted")
  expect marks(tab, "cellar", 2) == "? ? ? ? ? ?"

  tab.click("Snip all")
  press_ends(tab, "1")
  expect readout(tab) == "Bzzz! 1 is connected to 2."
  expect marks(tab, "cellar", 2) == "2 2 ? ? ? ?" and marks(tab, "attic", 2) == "1 2 2 2 2 1"
}

test "the mill's broken wire, 3–L, is missing from its bundle" {
  tab = open_house(:mill)
  solder(tab, ["1 2 3 4"])
  climb(tab)
  press_ends(tab, "I")
  expect readout(tab) == "Bzzz! I is connected to J and N."
  press_ends(tab, "L")
  expect readout(tab) == "Silence. Nothing here is connected to L."
}

test "a sweep that's interrupted is still noted, and doesn't follow the player to another house" {
  tab = open_house(:cottage)
  make_first_trip(tab)
  press_ends(tab, "A B")
  go_to(tab, "Inn")
  expect tab.count(css(".clipped, .probed, .buzzing")) == 0
  go_to(tab, "Cottage")
  expect marks(tab, "attic", 1) == "3 2 2 3 ? 3"
}

test "pointing at an end picks out its own bundle from others of the same size" {
  tab = open_house(:inn)
  solder(tab, ["1 3", "2 4"])
  climb(tab)
  tab.hover(css(".cellar .mark:nth-child(4)"))
  expect tab.count(css(".companion")) == 2
    and tab.count(css(".cellar .companion:nth-child(2)")) == 1
}

test "a player who tries the buzzer on their opening bundles isn't told to snip them" {
  tab = open_house(:cottage)
  solder(tab, ["2 3", "4 5 6"])
  tab.click("Buzzer")
  press_ends(tab, "2")
  expect readout(tab) == "Bzzz! 2 is connected to 3."
}

test "the buzzer says to snip just when that would get an end noted" {
  tab = open_house(:cottage)
  for _ in 0..each(0..=2) { climb(tab) }
  (bundle, clips) = if tab.is_enabled("End 1") { ("1 2", ["1", "3"]) } else { ("A B", ["A", "C"]) }
  clip = each(clips)
  tab.click("Iron")
  solder(tab, [bundle])
  tab.click("Buzzer")
  press_ends(tab, clip)
  says_to_snip = readout(tab).contains("Snip them first")
  unknown = tab.count(css(".mark.unknown"))

  tab.click("Snip all")
  press_ends(tab, clip)
  expect says_to_snip == (tab.count(css(".mark.unknown")) < unknown)
}

test "a buzz through a joint here is said not to be noted, even if its group was noted before" {
  tab = open_house(:cottage)
  make_first_trip(tab)
  press_ends(tab, "B")
  tab.click("Iron")
  solder(tab, ["B C"])
  tab.click("Buzzer")
  press_ends(tab, "B")
  expect readout(tab)
    == "Bzzz! B is connected to C. That isn't noted, since some are soldered right here. Snip them first."
}
