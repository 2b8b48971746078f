// Groups of one size can be told apart, but not matched between the floors.
import test_tabs { BrowserTab, css }
import ./player {
  Save, climb, flip_check, manor_after_one_trip, manor_after_two_trips, marks, open_house,
  open_save, press_ends, solder, start_watching,
}
import ./rules/ends { End, Floor, places }
import ./rules/houses { House, wirings_per_house }
import ./rules/job { Move }
import ./views/layout

with test_tabs

// Returns the ends that each of the first trip's ties is drawn to, as in "A C N".
fn tied(tab: BrowserTab, floor: Floor) -> List<Text> {
  selector = ".{floor.name} .trip-1 .tie"
  places(tab.count(css(selector)))
    .map(index => {
      stems = tab.attribute(css("{selector}:nth-child({index + 1}) .stems"), "d") else ""
      reached = places(15).filter(place => stems.contains("M{layout.end_x(place, 15)} 0V"))
      reached.map(place => End { floor, place }.name()).join(" ")
    })
    .sorted()
}

test "ties show which marks of one size belong together, and the marks give only their sizes" {
  set_time_limit(120s)
  tab = manor_after_one_trip()
  tab.click("Iron")
  expect marks(tab, "attic", 1) == "3 4 3 4 1 4 3 4 3 4 4 4 4 3 3"
  expect tied(tab, :attic) == ["A C N", "B F K M", "D H J L", "G I O"]
  expect tied(tab, :cellar) == ["12 13 14 15", "4 5 6 7", "8 9 10 11"]

  // All twenty 4s look alike, and so do their five ties.
  style = tab.attribute(css(".attic .mark:nth-child(2)"), "style") else panic("it has a color")
  expect tab.texts(css(".mark[style='{style}']:not(.companion)")).join("") == "4".repeat(20)
  color = tab.attribute(css(".cellar .tie:first-child"), "stroke") else panic("it has a color")
  expect tab.count(css(".tie[stroke='{color}']")) == 5
}

test "each pair's wires have a color of their own, which is their knot's" {
  set_time_limit(120s)
  tab = manor_after_two_trips()
  for pair in ["G and M", "A and H", "C and O", "J and K"] {
    for letter in [pair[0], pair[6]] {
      sleeve = css(".attic .sleeve:nth-child({2 * Int(letter - 'A') + 2})")
      color = tab.attribute(sleeve, "stroke") else panic("it has a color")
      expect tab.count(css(".sleeve[stroke='{color}']")) == 2
      expect tab.name_of(css(".knot[style*='{color}']")) == "Snip {pair}"
    }
  }
}

test "the electrician's marks have ties too" {
  tab = open_house(:inn)
  start_watching(tab)
  while tab.count(css(".trip-2")) == 0 { tab.click("Next move") }
  expect tied(tab, :cellar).size == 7 and tied(tab, :attic).size == 7
}

// Returns all that decides how an element looks, with the same for each one inside it.
fn looks(tab: BrowserTab, selector: Str) -> Text {
  var found = ["class", "style", "d", "stroke", "height"]
    .map(name => tab.attribute(css(selector), name) else "")
    .join(" ")
  for child in 1..=tab.count(css("{selector} > *")) {
    found.add(looks(tab, "{selector} > :nth-child({child})"))
  }

  found
}

test "wirings that sound alike look alike, though their pairs match up differently" {
  set_time_limit(120s)
  moves: List<Move> = [:solder([0, 1]), :solder([2, 3]), :solder([4, 5]), :climb]
    + places(6).map(place => Move.buzz(place))
  notes = House.cottage.job(0).after(moves).trips

  // This has the page for each attic pair that 1 and 2 can turn out to be.
  var pages = Map<Int, Text>()
  is_checked = each(false, true)
  for seed in 0..wirings_per_house {
    wires = House.cottage.wiring(seed).attic_places
    pair = min(wires[0], wires[1])
    if pages.has(pair) or House.cottage.job(seed).after(moves).trips != notes { continue }
    tab = open_save(Save { first_seed: seed })
    solder(tab, ["1 2", "3 4", "5 6"])
    climb(tab)
    press_ends(tab, "A B C D E F")
    tab.click("Tags")
    press_ends(tab, "1 E")
    if is_checked {
      flip_check(tab)
      press_ends(tab, "2 A 3")
      expect tab.count(css(".candidate")) == 6
    }

    pages[pair] =
      tab.screen() + [".attic", ".cellar", ".notebook"].map(part => looks(tab, part)).join("")
    tab.close()
  }

  expect pages.size == 3 and Set.of(pages.values()).size == 1
}
