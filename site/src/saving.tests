import test_tabs { css }
import ./player {
  figures, go_to, knots, light_cottage, marks, open_house, open_job, open_saved_text, press_ends,
  readout, solder, tags,
}
import ./rules/houses { House }
import ./rules/job { Move }

with test_tabs

// This is the text of a save as the first version wrote it, with every kind of move. In the school,
// the first wires are 1–A, 2–I, 3–J and 4–C, and 3–J is broken.
const old_save = `{"first_seed":136,"house":"school","attempts":[`
  + `["cottage",{"seed":137,"moves":["climb","climb","climb",{"tag":[0,1]},{"tag":[1,5]},`
  + `{"tag":[2,0]},{"tag":[3,4]},{"tag":[4,2]},{"tag":[5,3]},"switch_on"]}],`
  + `["school",{"seed":137,"moves":[{"solder":[0,1,2,3,4]},{"snip":[4]},"climb",{"buzz":0},`
  + `{"buzz":9},{"tag":[2,9]},{"tag":[0,2]},{"untag":0}]}]],`
  + `"bests":[["cottage",{"climbs":3,"target":2}]]}`

test "an old save opens with its joints, notes, tags and score on the same wires" {
  tab = open_saved_text(old_save)
  expect figures(tab) == ["1", "3", "1/15"] and knots(tab, "cellar") == ["Snip 1, 2, 3 and 4"]
  expect marks(tab, "cellar", 1) == "4 4 4 4 1 1 1 1 1 1 1 1 1 1 1"
  expect marks(tab, "attic", 1) == "3 ? 3 ? ? ? ? ? 3 1 ? ? ? ? ?"
  expect tab.texts(css(".notebook li")).join("|")
    == "5|6|7|8|9|10|11|12|13|14|15|1, 2, 3J, 4|J3|A, C, I|11 not noted"
  expect tags(tab, "cellar") == "· · J · · · · · · · · · · · ·"

  go_to(tab, "Cottage")
  expect tab.is_visible("Lit in 3 climbs!") and tab.count(css(".bulbs .lit")) == 2
}

test "a save needs only its first wiring, and then opens in the cottage" {
  tab = open_saved_text(`{"first_seed":0}`)
  light_cottage(tab)
  expect tab.is_visible("The Cottage") and tab.is_visible("Lit in 0 climbs!")
}

test "a snip and a removed tag are in the job that's shown, before and after a reload" {
  tab = open_house(:cottage)
  solder(tab, ["1 2 3"])
  press_ends(tab, "3")
  tab.click("Snip these")
  tab.click("Tags")
  press_ends(tab, "1 E 2 C 1")
  tab.click("Remove tag")
  for _ in 0..2 {
    expect knots(tab, "cellar") == ["Snip 1 and 2"] and tags(tab, "cellar") == "· C · · · ·"
    tab.click("Buzzer")
    press_ends(tab, "1")
    expect readout(tab) == "Bzzz! 1 is connected to 2."
    tab.reload()
  }
}

// The wirings are pinned in native code, but players get them from the page's JavaScript.
test "the page deals the same wires as the code that's pinned" {
  (house, seed) = (each(House.all), each(1, 199))
  wires = house.wiring(seed).attic_places
  right_tags = List.filled_by(wires.size, cellar => Move.tag(cellar, wires[cellar]))
  tab = open_job(house, seed, right_tags + [Move.switch_on])
  expect tab.is_visible("The {house.title}") and tab.is_visible("Lit in 0 climbs!")
}
