// The credit for being sure.
import test_tabs { BrowserTab, css, wait }
import ./player {
  Save, climb, figures, flip_check, light_cottage, make_first_trip, manor_after_two_trips,
  manor_letters, open_house, open_save, open_saved_text, press_ends, remark, save_key, saved_text,
  settle_cottage, solder, start_watching, write_tags,
}
import ./rules/ends { End }
import ./rules/houses { House, Seed }

with test_tabs

// Returns the houses that have a seal beside their bulbs.
fn sealed(tab: BrowserTab) -> Text {
  tab.texts(css("[role=tab]:has([aria-label=Seal])")).join(" ")
}

// Returns the verdict's heading, its word on the notes, its bulbs and whether it has a seal.
fn verdict(tab: BrowserTab) -> (Text, Int, Bool) {
  (
    tab.texts(css(".verdict :is(h3, .certainty)")).join(" "),
    tab.count(css(".award .lit")),
    tab.is_visible("That earns this house its seal."),
  )
}

test "settling every wire within the target earns a seal, with the check on or off" {
  tab = open_house(:cottage)
  if each(true, false) { flip_check(tab) }
  settle_cottage(tab)
  expect sealed(tab) == ""
  light_cottage(tab)
  for _ in 0..2 {
    expect verdict(tab) == ("Lit in 2 climbs! Your notes settled every wire.", 3, true)
    expect sealed(tab) == "Cottage"
    tab.reload()
    expect not tab.is_checked("Check my notes")
  }
}

test "a guess after a fuse leaves wires open" {
  set_time_limit(120s)
  tab = manor_after_two_trips()
  for letters in ["A N C M F K B O I G E D J L H", manor_letters] {
    write_tags(tab, letters)
    tab.click("Switch on")
  }

  expect verdict(tab) == ("Lit in 4 climbs! Your notes left 14 wires open.", 2, false)
    and sealed(tab) == ""
}

test "being sure a climb too late earns no seal" {
  set_time_limit(120s)
  tab = manor_after_two_trips()
  tab.click("Iron")
  solder(tab, ["1 2"])
  climb(tab)
  tab.click("Snip all")
  press_ends(tab, "G")
  write_tags(tab, manor_letters)
  tab.click("Switch on")
  expect verdict(tab) == ("Lit in 3 climbs! Your notes settled every wire.", 2, false)
    and sealed(tab) == ""
}

test "a fuse's climbs count against the seal" {
  tab = open_house(:cottage)
  settle_cottage(tab)
  for letters in ["E C B A D F", "E C B A F D"] {
    write_tags(tab, letters)
    tab.click("Switch on")
  }

  expect verdict(tab) == ("Lit in 4 climbs! Your notes settled every wire.", 2, false)
    and sealed(tab) == ""
}

// Returns the letters of the cottage's wires 1 to 6.
fn cottage_letters(seed: Seed) -> Text {
  House.cottage.wiring(seed).attic_places
    .map(place => End { floor: :attic, place }.name())
    .join(" ")
}

test "a lucky guess earns no seal, doesn't stand in the way of one, and doesn't take it back" {
  set_time_limit(120s)
  tab = open_house(:cottage)
  light_cottage(tab)
  expect verdict(tab) == ("Lit in 0 climbs! Your notes left 6 wires open.", 3, false)
    and sealed(tab) == ""

  tab.click("Play again")
  make_first_trip(tab)
  press_ends(tab, "A B C D E F")
  tab.click("Iron")
  advice = tab.texts(css(".coach"))[0].cut_text(": solder ").1 else panic("it says what to solder")
  for bundle in advice.replace(",", "").replace(".", "").split_text(" together and then ") {
    solder(tab, [bundle.replace(" and", "")])
  }

  climb(tab)
  tab.click("Snip all")
  press_ends(tab, "1 2 3 4 5 6")
  write_tags(tab, cottage_letters(1))
  tab.click("Switch on")
  expect verdict(tab) == ("Lit in 2 climbs! Your notes settled every wire.", 3, true)
  saved = saved_text(tab) else panic("it's saved")
  expect saved.contains(`"bests":[["cottage",{"climbs":0,"target":2}]]`)

  tab.click("Play again")
  write_tags(tab, cottage_letters(2))
  tab.click("Switch on")
  expect verdict(tab) == ("Lit in 0 climbs! Your notes left 6 wires open.", 3, false)
  expect sealed(tab) == "Cottage"
}

test "an old save opens with its bulbs, no seal and no notice" {
  tab = open_saved_text(
    `{"first_seed":0,"house":"inn","bests":[["cottage",{"climbs":2,"target":2}]]}`
  )
  expect tab.is_visible("The Inn") and tab.count(css("[role=tab]:first-child .bulbs .lit")) == 3
  expect sealed(tab) == "" and tab.count(css(".unreadable")) == 0
}

test "a job that an old save has already lit has no seal, however sure its notes were" {
  tab = open_house(:cottage)
  settle_cottage(tab)
  light_cottage(tab)
  saved = saved_text(tab) else panic("it's saved")
  tab.store(:local, save_key, saved.replace(`,"seals":["cottage"]`, ""))
  tab.reload()
  expect verdict(tab) == ("Lit in 2 climbs! Your notes settled every wire.", 3, false)
    and sealed(tab) == ""
}

test "watching the electrician earns no seal" {
  set_time_limit(120s)
  tab = open_house(:inn)
  flip_check(tab)
  start_watching(tab)
  wait(2m)
  expect tab.count(css(".room.lit")) == 15
    and remark(tab, "tally") == "Her notes settle 15 of 15 wires."
  expect sealed(tab) == ""
  tab.click("Done")
  expect sealed(tab) == ""
}

test "a tab that hasn't heard of a seal doesn't save over it" {
  tab = open_house(:inn)
  tab.store(:local, save_key, `{"first_seed":0,"house":"inn","seals":["mill"]}`, is_heard: false)
  climb(tab)
  tab.reload()
  expect figures(tab)[0] == "1" and sealed(tab) == "Mill"
}

test "a street of seals fits a phone" {
  set_time_limit(120s)
  tab = open_save(Save { seals: Set.of(House.all) })
  tab.resize(375, 800)
  expect tab.count(css(".street .seal")) == 7 and not tab.overflows_horizontally(css(".street"))
}
