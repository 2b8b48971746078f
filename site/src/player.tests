// The things that a player does, for the page tests to share.
import json { Json }
import test_tabs { BrowserTab, css, open_blank_tab, wait }
import ./rules/houses { House, Seed }
import ./rules/job { Move }
import ./rules/progress { Attempt }

pub const save_key = "cellar-to-attic"

// A saved game for a test to start from. Unlike a Progress, it can be given any jobs and seals.
pub data Save is Json {
  first_seed: Seed = 0,
  house: House = :cottage,
  attempts: Map<House, Attempt> = Map(),
  seals: Set<House> = Set(),
}

// Opens a house with its first wiring, so that a test can know the answer.
pub fn open_house(house: House) -> BrowserTab { open_save(Save { house }) }

// Opens a house whose job has had these moves.
pub fn open_job(house: House, seed: Seed, moves: [Move]) -> BrowserTab {
  var save = Save { house }
  save.attempts[house] = Attempt { seed, moves }
  open_save(save)
}

pub fn open_save(save: Save) -> BrowserTab { open_saved_text(json.encode(save)) }

// A save in an old or damaged format is written out, so that no change to a type can change it.
pub fn open_saved_text(text: Str) -> BrowserTab {
  tab = open_blank_tab()
  tab.store(:local, save_key, text)

  // The simulated browser has no audio, and tests are far quicker there than in Chromium.
  tab.store(:local, "cellar-to-attic-muted", "true")
  tab.visit("/")
  tab
}

pub fn saved_text(tab: BrowserTab) -> Text? { tab.stored(:local, save_key) }

pub fn go_to(tab: BrowserTab, title: Str) { tab.click(css("[role=tab]", text: title)) }

// Returns the climbs, the target and how many wires are tagged.
pub fn figures(tab: BrowserTab) -> List<Text> { tab.texts(css(".job-card dd")) }

// Presses the ends with these names, as in "1 2 3".
pub fn press_ends(tab: BrowserTab, ends: Str) {
  for name in ends.split(' ') { tab.click("End {name}") }
}

pub fn solder(tab: BrowserTab, bundles: [Str]) {
  for ends in bundles {
    press_ends(tab, ends)
    tab.click("Solder")
  }
}

pub fn climb(tab: BrowserTab) {
  tab.click(if tab.is_visible("Climb up") { "Climb up" } else { "Climb down" })
  wait(1s)
}

pub fn start_over(tab: BrowserTab) {
  tab.click("Start over")
  tab.click("Rewire")
}

// This is for a house that isn't lit, where the page asks first.
pub fn start_watching(tab: BrowserTab) {
  tab.click("Watch the electrician")
  tab.click("Watch")
}

// Returns the ends that are picked, as in "2 3".
pub fn picked(tab: BrowserTab) -> Text { tab.texts(css(".wire-end[aria-pressed=true]")).join(" ") }

pub fn readout(tab: BrowserTab) -> Text { tab.texts(css(".readout")).join("|") }

// Returns what the coach says, or the hints that are shown.
pub fn advice(tab: BrowserTab) -> Text { tab.texts(css(".advice p")).join("|") }

pub fn knots(tab: BrowserTab, floor: Str) -> List<Text> {
  count = tab.count(css(".{floor} .knot"))
  List.filled_by(count, i => tab.name_of(css(".{floor} .knot:nth-of-type({i + 1})")))
}

// Returns one trip's marks on one floor, from left to right, as in "1 2 2 ? ? ?".
pub fn marks(tab: BrowserTab, floor: Str, trip: Int) -> Text {
  tab.texts(css(".{floor} .trip-{trip} .mark")).join(" ")
}

// Returns the tags on one floor, from left to right, as in "E C · · · ·".
pub fn tags(tab: BrowserTab, floor: Str) -> Text { tab.texts(css(".{floor} .tag")).join(" ") }

// Tags 1, 2, 3 and so on with these letters, as in "E C B".
pub fn write_tags(tab: BrowserTab, letters: Str) {
  tab.click("Tags")
  for index, letter in letters.split(' ').list() { press_ends(tab, "{index + 1} {letter}") }
}

// These are the cottage's wires, with each cellar end before its attic end.
pub const cottage_wires = "1 E 2 C 3 B 4 A 5 F 6 D"

// These are the two trips that the coach asks for, on the cottage's first wiring. Each stops at the
// end of the stairs, with the buzzer in hand.
pub fn make_first_trip(tab: BrowserTab) {
  solder(tab, ["2 3", "4 5 6"])
  climb(tab)
}

pub fn make_second_trip(tab: BrowserTab) {
  tab.click("Iron")
  solder(tab, ["A B E", "C D"])
  climb(tab)
}

// Makes both trips, with just the buzzes that it takes to settle every wire.
pub fn settle_cottage(tab: BrowserTab) {
  make_first_trip(tab)
  press_ends(tab, "B A")
  make_second_trip(tab)
  tab.click("Snip all")
  press_ends(tab, "1 2")
}

pub fn light_cottage(tab: BrowserTab) {
  tab.click("Tags")
  press_ends(tab, cottage_wires)
  tab.click("Switch on")
}

// These are the attic ends of the manor's wires 1 to 15.
pub const manor_letters = "G I O H D J L C N A E F K B M"

// The manor's first trip, with three bundles of four, of which one has the broken wire.
pub fn manor_after_one_trip() -> BrowserTab {
  tab = open_house(:manor)
  solder(tab, ["1 2 3", "4 5 6 7", "8 9 10 11", "12 13 14 15"])
  climb(tab)
  press_ends(tab, "A B C D E F G H I J K L M N O")
  tab
}

pub fn manor_after_two_trips() -> BrowserTab {
  tab = manor_after_one_trip()
  tab.click("Iron")
  solder(tab, ["G M", "F I L", "A H", "C O", "J K", "B D N"])
  climb(tab)
  tab.click("Snip all")
  press_ends(tab, "1 2 3 4 5 6 7 8 9 10 11 12 13 14 15")
  tab
}

pub fn flip_check(tab: BrowserTab) { tab.click("Check my notes") }

// Returns what the check says in its line of this class, if it has one.
pub fn remark(tab: BrowserTab, line: Str) -> Text { tab.texts(css(".check .{line}")).join("|") }

// Returns the ends that have this flag, with the attic's first.
pub fn flagged(tab: BrowserTab, flag: Str) -> Text {
  tab.texts(css(".wire-end:has(.{flag})")).join(" ")
}

// Returns what a screen reader says of an end, after its name and its tag.
pub fn description(tab: BrowserTab, end: Str) -> Text {
  ids = tab.attribute("End {end}", "aria-describedby") else panic("it has a description")
  tab.texts(css("#{ids.cut(' ').1 else ""}")).join("").trim()
}
