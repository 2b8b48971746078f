import test_tabs { css }
import ./player {
  climb, figures, light_cottage, manor_letters, open_house, press_ends, readout, tags, write_tags,
}

with test_tabs

test "a tag can start on either floor, be changed, and be removed" {
  tab = open_house(:cottage)
  tab.click("Tags")
  press_ends(tab, "1 2 E B 6")
  expect tags(tab, "cellar") == "· E · · · B" and tags(tab, "attic") == "· 6 · · 2 ·"
  expect figures(tab) == ["0", "2", "2/6"] and tab.is_disabled("Switch on")

  press_ends(tab, "3 B B")
  expect tags(tab, "cellar") == "· E B · · ·"
  tab.click("Remove tag")
  expect tags(tab, "attic") == "· · · · 2 ·"

  // The second of six ends is 220 along the row, and the fifth is 660.
  expect tab.attribute(css(".thread"), "d") == "M220 240C220 120 660 120 660 0"

  press_ends(tab, "2")
  tab.click("Remove tag")
  expect tab.count(css(".thread")) == 0
}

test "an end that's held for a tag isn't carried over to the iron" {
  tab = open_house(:cottage)
  tab.click("Tags")
  press_ends(tab, "F")
  tab.click("Iron")
  press_ends(tab, "1")
  expect tab.is_disabled("Solder")
}

test "right tags light every room, and the bulbs are kept when the house is played again" {
  tab = open_house(:cottage)
  climb(tab)
  climb(tab)
  light_cottage(tab)
  expect tab.count(css(".room.lit")) == 6 and tab.is_disabled("End 1")
  expect tab.is_visible("Lit in 2 climbs!")
    and tab.is_visible("That's as few as the electrician took.")
  expect tab.count(css(".award .lit")) == 3

  tab.click("Play again")
  expect figures(tab) == ["0", "2", "0/6"] and tab.count(css(".room.lit")) == 0
  expect tab.count(css(".bulbs .lit")) == 3
  light_cottage(tab)
  expect readout(tab).starts_with("Bang!")
}

test "wrong tags blow a fuse, which costs two climbs" {
  tab = open_house(:cottage)
  climb(tab)
  tab.click("Tags")
  press_ends(tab, "1 E 2 C 3 B 4 F 5 D 6 A")
  tab.click("Switch on")
  expect readout(tab) == "Bang! 3 tags are wrong. Fetching a new fuse took 2 climbs."
  expect figures(tab) == ["3", "2", "6/6"] and tab.count(css(".room.lit")) == 0
  expect tab.is_disabled("Switch on")

  light_cottage(tab)
  expect tab.is_visible("Lit in 3 climbs!") and tab.is_visible("The electrician did it in 2.")
  expect tab.count(css(".award .lit")) == 2 and tab.count(css(".bulbs .lit")) == 2
  tab.click("Next house")
  expect tab.is_visible("The Townhouse") and figures(tab) == ["0", "2", "0/15"]
}

test "the broken wire is shown only once the house is lit" {
  tab = open_house(:mill)
  tab.click("Tags")
  press_ends(tab, "1 I 2 J 3 L 4 N 5 E 6 B 7 K 8 A 9 H 10 O 11 F 12 C 13 G 14 D 15 M")
  expect tab.count(css(".splice")) == 0
  tab.click("Switch on")
  expect tab.is_visible("Wire 3–L was the broken one, and is spliced now.")
  expect tab.is_visible("That beats the electrician, though it took a lucky guess.")

  // The splice is halfway between the third end, at 147, and the twelfth, at 675.
  expect tab.count(css(".thread[d^='M146.'] + .splice[cx^='410.']")) == 1
  expect tab.count(css(".splice")) == 1 and tab.count(css(".room.lit")) == 15
}

test "three climbs over the target earn one bulb, and the manor has no next house" {
  set_time_limit(120s)
  tab = open_house(:manor)
  for climbs in 0..=5 {
    if climbs > 0 { climb(tab) }
    expect tab.texts(css(".job-card .over dd")).join("|")
      == if climbs >= 3 { "{climbs}" } else { "" }
  }

  write_tags(tab, manor_letters)
  expect readout(tab)
    == "All tagged. If any is wrong, switching on blows a fuse, which costs 2 climbs."
  tab.click("Switch on")
  expect tab.count(css(".award .lit")) == 1 and tab.is_focused(css(".verdict"))
  expect tab.texts(css(".verdict :is(h3, p)")) == [
    "Lit in 5 climbs!",
    "The electrician did it in 2.",
    "Your notes left 15 wires open.",
    "Wire 11–E was the broken one, and is spliced now.",
  ]
  expect tab.texts(css(".verdict button")) == ["Play again"]
}
