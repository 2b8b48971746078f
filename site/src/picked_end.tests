// What the check says that a picked end could be.
import test_tabs { BrowserTab, css }
import ./player {
  climb, description, flip_check, make_first_trip, make_second_trip, manor_after_one_trip,
  manor_after_two_trips, open_house, press_ends, readout, remark, solder, tags,
}

with test_tabs

// Picks an end with the tags in hand, and returns what's said and which ends are highlighted.
fn ask(tab: BrowserTab, end: Str) -> List<Text> {
  tab.click("Tags")
  press_ends(tab, end)
  [remark(tab, "partners"), tab.texts(css(".wire-end.candidate")).join(" ")]
}

test "in the cottage, each buzz narrows down what an end could be" {
  tab = open_house(:cottage)
  flip_check(tab)
  expect ask(tab, "4") == ["4 could be any end.", "A B C D E F"]
  tab.click("Iron")
  make_first_trip(tab)
  press_ends(tab, "B")
  expect ask(tab, "2") == ["2 could be B or C.", "B C"]
  expect ask(tab, "1") == ["1 could be A, D, E or F.", "A D E F"]
  tab.click("Buzzer")
  press_ends(tab, "A")
  expect ask(tab, "E") == ["E can only be 1.", "1"]

  make_second_trip(tab)
  tab.click("Snip all")
  press_ends(tab, "1")
  expect ask(tab, "5") == ["5 could be D or F.", "D F"] and tab.count(css(".buzzing")) == 0
  expect ["D", "E"].map(end => description(tab, end)) == ["Could be 5.", "Settled."]
}

test "in the mill, an end in the bundle could be any end, since it may be the broken one" {
  tab = open_house(:mill)
  flip_check(tab)
  solder(tab, ["1 2 3 4 5 6 7 8"])
  climb(tab)
  press_ends(tab, "I")
  expect ask(tab, "9") == ["9 could be C, D, F, G, H, L, M or O.", "C D F G H L M O"]
  expect ask(tab, "1") == ["1 could be any end.", "A B C D E F G H I J K L M N O"]
  expect ask(tab, "A") == ["A could be 1, 2, 3, 4, 5, 6, 7 or 8.", "1 2 3 4 5 6 7 8"]
}

test "in the manor, 1 could be six ends after one trip, and two after the next" {
  set_time_limit(120s)
  (trips, said) = each((1, "1 could be A, C, G, I, N or O."), (2, "1 could be A or G."))
  tab = if trips == 1 { manor_after_one_trip() } else { manor_after_two_trips() }
  flip_check(tab)
  expect ask(tab, "1")[0] == said
}

test "tagging goes on as usual, and tags are no evidence" {
  tab = open_house(:cottage)
  flip_check(tab)
  _ = ask(tab, "1")
  expect readout(tab) == "Which end in the attic is the same wire as 1?"
  press_ends(tab, "A")
  expect tags(tab, "cellar") == "A · · · · ·" and remark(tab, "partners") == ""
  expect ask(tab, "2") == ["2 could be any end.", "A B C D E F"]
}

test "nothing is offered with the check off, or for an end that's picked with the iron" {
  tab = open_house(:cottage)
  expect ask(tab, "1") == ["", ""]
  flip_check(tab)
  expect remark(tab, "partners") == "1 could be any end."
  tab.click("Iron")
  press_ends(tab, "1")
  expect remark(tab, "partners") == "" and tab.count(css(".candidate")) == 0
}

test "a phone shows both rows of ends, the count and what an end could be, all at once" {
  set_time_limit(120s)
  tab = manor_after_two_trips()
  flip_check(tab)
  tab.click("Tags")
  if each(false, true) { press_ends(tab, "1 C") }
  expect ask(tab, "1")[0] == "1 could be A or G."
  tab.resize(390, 800)
  tab.scroll_by(css("html"), 0.0, tab.bounding_box("End A").y - 10.0)
  expect not tab.overflows_horizontally(css("html"))
  toolbox = tab.bounding_box(css(".toolbox"))
  for box in tab.bounding_boxes(css(".wire-end, .tally, .partners")) {
    expect 0.0 <= box.y <= 800.0 - box.height and not box.overlaps(toolbox)
  }
}
