// Obeying the coach lights the cottage, for a player who knows only what the page shows.
import random
import test_tabs { BrowserTab, css }
import ./player { open_job, press_ends }
import ./rules/ends { places }
import ./rules/houses { wirings_per_house }
import ./words/coach { wandering_moves }

with test_tabs

const names: List<Text> = ["1", "2", "3", "4", "5", "6", "A", "B", "C", "D", "E", "F"]

// These two return the size of an end's group on each trip, or a ? if it wasn't heard.
fn marks_on_house(tab: BrowserTab, floor: Str, place: Int) -> List<Text> {
  tab.texts(css(".{floor} .mark")).chunks(6).map(row => "{row[place]}")
}

fn marks_in_notebook(tab: BrowserTab, name: Str, trips: Int) -> List<Text> {
  List.filled_by(trips, index => {
    groups = tab.texts(css(".entry:nth-of-type({index + 1}) li:not(.unheard)"))
    group = groups.first_where(listed => listed.contains(name)) else return "?"
    "{group.split(',').list().size}"
  })
}

// Returns each tag, such as "1 E", whose ends agree on every trip that was fully buzzed.
fn agreeing_tags(marks: [List<Text>]) -> List<Text> {
  complete = places(marks[0].size).filter(trip => marks.all(row => row[trip] != "?"))
  var tags = List<Text>()
  for cellar in 0..6 {
    for attic in 6..12 {
      if complete.all(trip => marks[cellar][trip] == marks[attic][trip]) {
        tags.push("{names[cellar]} {names[attic]}")
      }
    }
  }

  tags
}

test "however many trips a player has made, the coach sends them to enough to tag without a fuse" {
  set_time_limit(120s)
  visits = each(0..12)
  var rng = random.new(visits)
  seed = rng.below(wirings_per_house)
  tab = open_job(:cottage, seed, wandering_moves(edit rng, seed, visits))

  // Each trip's marks are on the house, unless it's said to be in the notebook.
  trips = tab.count(css(".entry"))
  shown = tab.count(css(".cellar .mark")) / 6
  said =
    tab.texts(css(".cellar .left-off")).join("").split(' ').list().filter_map(word => word.to_int())

  on_house = agreeing_tags(
    List.filled_by(
      12,
      end => marks_on_house(tab, if end < 6 { "cellar" } else { "attic" }, end % 6),
    )
  )
  is_sent_to_notebook = tab.has_text(css(".coach"), "notebook")
  expect is_sent_to_notebook == (on_house.size > 6)
  expect shown == min(trips, 5) and (said.last() else 0) == trips - shown

  tab.click("Tags")
  tags = if is_sent_to_notebook {
    agreeing_tags(names.map(name => marks_in_notebook(tab, name, trips)))
  } else {
    on_house
  }

  expect tags.size == 6
  for tag in tags { press_ends(tab, tag) }
  tab.click("Switch on")
  expect tab.is_visible("Lit in {trips} climbs!")
}
