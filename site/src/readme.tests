// README.md's example lights the cottage, for a player who goes only by the marks.
import test_tabs { BrowserTab, css, open_tab }
import ./player { climb, make_first_trip, marks, press_ends, solder }
import ./rules/ends { End, Floor, places }
import ./rules/houses { House, wirings_per_house }
import ./rules/job { Job, Move }
import ./rules/progress { deserves_seal }

// Returns the ends on this floor that have these marks, one for each trip, from left to right.
fn marked(tab: BrowserTab, floor: Floor, wanted: [Str]) -> List<Text> {
  var found = places(6)
  for index, mark in wanted {
    row = marks(tab, floor.name, index + 1)
    found.retain(place => row.split(' ').list()[place] == mark)
  }

  found.map(place => End { floor, place }.name())
}

test "the example works on a first visit" with test_tabs {
  set_time_limit(120s)
  tab = open_tab("/")
  make_first_trip(tab)
  press_ends(tab, "A B C D E F")
  (ones, twos, threes) =
    (marked(tab, :attic, ["1"]), marked(tab, :attic, ["2"]), marked(tab, :attic, ["3"]))
  expect (ones.size, twos.size, threes.size) == (1, 2, 3)

  tab.click("Iron")
  solder(tab, ["{ones[0]} {twos[0]} {threes[0]}", "{twos[1]} {threes[1]}"])
  climb(tab)
  tab.click("Snip all")
  press_ends(tab, "1 2 3 4 5 6")

  tab.click("Tags")
  for both in [["1", "3"], ["2", "2"], ["2", "3"], ["3", "1"], ["3", "2"], ["3", "3"]] {
    ends = marked(tab, :cellar, both) + marked(tab, :attic, both)
    expect ends.size == 2
    press_ends(tab, ends.join(" "))
  }

  tab.click("Switch on")
  expect tab.is_visible("Lit in 2 climbs!") and tab.count(css(".award .lit")) == 3
  expect tab.is_visible("That earns this house its seal.")
}

// This is `marked` for a job, since the page takes seconds for each wiring.
fn places_marked(job: Job, floor: Floor, wanted: [Int]) -> List<Int> {
  var found = places(6)
  for index, mark in wanted {
    found.retain(place => job.trips[index].group_of(End { floor, place })?.size == mark)
  }

  found
}

test "its moves light the cottage, whichever wiring is dealt" {
  buzzes = places(6).map(place => Move.buzz(place))
  var job = House.cottage.job(each(0..wirings_per_house))
  job = job.after([:solder([1, 2]), :solder([3, 4, 5]), :climb]).after(buzzes)
  [[one], [two, other_two], [three, next_three, _]] =
    [1, 2, 3].map(size => places_marked(job, :attic, [size])) else panic("those are the groups")
  job = job.after([:solder([one, two, three]), :solder([other_two, next_three]), :climb])
  job = job.after([:snip(places(6))]).after(buzzes)
  for both in [[1, 3], [2, 2], [2, 3], [3, 1], [3, 2], [3, 3]] {
    job.apply(:tag(places_marked(job, :cellar, both)[0], places_marked(job, :attic, both)[0]))
  }

  job.apply(:switch_on)
  expect job.is_lit and job.climbs() == 2 and deserves_seal(job, 2)
}
