// What "Check my notes" says of the notebook.
import test_tabs { css, open_tab, role }
import ./player {
  climb, description, figures, flagged, flip_check, go_to, make_first_trip, make_second_trip,
  manor_after_one_trip, manor_after_two_trips, open_house, press_ends, readout, remark, saved_text,
  solder, start_over, start_watching,
}

with test_tabs

test "the check is off until it's asked for, and is free and unsaved" {
  tab = open_house(:cottage)
  make_first_trip(tab)
  press_ends(tab, "A B")
  saved = saved_text(tab)
  keys = tab.stored_keys(:local)
  expect not tab.is_checked(role(:switch, "Check my notes"))
  expect remark(tab, "remarks") == "" and tab.count(css(".flag")) == 0

  flip_check(tab)
  expect remark(tab, "tally") == "Your notes settle 1 of 6 wires."
    and figures(tab) == ["1", "2", "0/6"]
  expect saved_text(tab) == saved and tab.stored_keys(:local) == keys
  if each(true, false) { tab.reload() } else { flip_check(tab) }
  expect not tab.is_checked("Check my notes")
  expect remark(tab, "remarks") == "" and tab.count(css(".flag")) == 0
}

test "the count keeps up with the cottage's notebook, and both ends of a settled wire are marked" {
  tab = open_house(:cottage)
  flip_check(tab)
  expect remark(tab, "remarks") == "Your notes settle 0 of 6 wires."
  make_first_trip(tab)
  press_ends(tab, "B")
  expect remark(tab, "tally") == "Your notes settle 0 of 6 wires." and flagged(tab, "flag") == ""
  press_ends(tab, "A")
  expect remark(tab, "tally") == "Your notes settle 1 of 6 wires." and flagged(tab, "flag") == "E 1"

  make_second_trip(tab)
  press_ends(tab, "2")
  expect readout(tab).contains("That isn't noted")
  expect remark(tab, "tally") == "Your notes settle 1 of 6 wires."
  tab.click("Snip all")
  press_ends(tab, "1")
  expect remark(tab, "tally") == "Your notes settle 4 of 6 wires."
  expect flagged(tab, "settled") == "A B C E 1 2 3 4"
  expect remark(tab, "sr-only")
    == "Settled: 1, 2, 3 and 4 in the cellar, and A, B, C and E in the attic."
  press_ends(tab, "2")
  expect remark(tab, "tally") == "Your notes settle 6 of 6 wires."
}

test "one buzz in the mill narrows down the broken wire" {
  tab = open_house(:mill)
  flip_check(tab)
  expect remark(tab, "suspects")
    == "The broken wire could be any end in the cellar, and could be any end in the attic."
  solder(tab, ["1 2 3 4 5 6 7 8"])
  climb(tab)
  press_ends(tab, "I")
  expect readout(tab) == "Bzzz! I is connected to A, B, E, J, K and N."
  expect remark(tab, "tally") == "Your notes settle 0 of 15 wires."
  expect flagged(tab, "broken") == "C D F G H L M O 1 2 3 4 5 6 7 8"
  expect remark(tab, "suspects")
    == "The broken wire could be 1, 2, 3, 4, 5, 6, 7 or 8 in the cellar, and could be C, D, F, G, H, L, M or O in the attic."
}

test "the manor's first trip finds one end of the broken wire" {
  set_time_limit(120s)
  tab = manor_after_one_trip()
  flip_check(tab)
  expect remark(tab, "tally") == "Your notes settle 0 of 15 wires."
  expect flagged(tab, "broken") == "E 4 5 6 7 8 9 10 11 12 13 14 15"
}

test "its second trip settles that wire, which a screen reader is told too" {
  set_time_limit(120s)
  tab = manor_after_two_trips()
  expect description(tab, "11") == ""
  flip_check(tab)
  expect remark(tab, "tally") == "Your notes settle 1 of 15 wires."
  expect flagged(tab, "settled") == "E 11" and flagged(tab, "broken") == "E 11"
  expect remark(tab, "suspects") == "The broken wire is 11 in the cellar, and is E in the attic."
  expect ["11", "E", "1"].map(end => description(tab, end))
    == ["Settled. Could be broken.", "Settled. Could be broken.", ""]
  expect tab.count(css(".check p")) == tab.count(css("[aria-live=polite] > p:not(.advice p)"))
}

test "it follows the house, a fresh start, and another tab's moves, but not that tab's switch" {
  tab = open_house(:cottage)
  flip_check(tab)
  other = open_tab("/")
  solder(other, ["2 3 4 5 6"])
  climb(other)
  press_ends(other, "E")
  expect remark(tab, "tally") == "Your notes settle 1 of 6 wires."
    and remark(other, "remarks") == ""
  go_to(tab, "Inn")
  expect remark(tab, "remarks") == "Your notes settle 0 of 15 wires."
  go_to(tab, "Cottage")
  expect flagged(tab, "settled") == "E 1"
  start_over(tab)
  expect remark(tab, "remarks") == "Your notes settle 0 of 6 wires." and flagged(tab, "flag") == ""
}

test "the switch keeps the picked ends, and the keys work while it has the focus" {
  tab = open_house(:cottage)
  press_ends(tab, "2 3")
  flip_check(tab)
  expect tab.is_focused("Check my notes")
  tab.press("s")
  expect tab.is_visible("Snip 2 and 3")
}

test "while the electrician works, it goes by her notebook as far as she has got" {
  set_time_limit(120s)
  tab = open_house(:inn)
  is_on_already = each(true, false)
  if is_on_already { flip_check(tab) }
  start_watching(tab)
  if not is_on_already { flip_check(tab) }
  expect remark(tab, "remarks") == "Her notes settle 0 of 15 wires."
  while tab.count(css(".trip-2")) == 0 { tab.click("Next move") }
  expect remark(tab, "tally") == "Her notes settle 1 of 15 wires."
    and tab.count(css(".wire-end .settled")) == 2
  while not readout(tab).starts_with("By her notes") { tab.click("Next move") }
  expect remark(tab, "tally") == "Her notes settle 15 of 15 wires."
    and tab.count(css(".wire-end .settled")) == 30
  tab.click("Done")
  expect remark(tab, "remarks") == "Your notes settle 0 of 15 wires."
}

test "the help explains the check and the seal" {
  tab = open_house(:cottage)
  tab.click("How to play")
  expect tab.has_text(css(".help"), "Check my notes is a free switch")
  expect tab.has_text(css(".help"), "the house earns a seal, which is yours to keep.")
}
