// What the notes have against the player's tags.
import ../ends { places }
import ../tags { Tags }
import ./findings { Findings }
import ./notes { Notes }
import ./search { Pin, Search }

// `trip` is the index of the earliest trip that rules the tag out by itself, if any does.
pub type Objection = ruled_out(cellar: Int, attic: Int, trip: Int?) | not_together

// `found` is what these notes leave possible.
pub fn objection(notes: Notes, found: Findings, tags: Tags) -> Objection? {
  for cellar in 0..notes.wires {
    if tags.pairs.get(cellar) is some(attic) and not found.offers(cellar, attic) {
      return :ruled_out(cellar, attic, blamed_trip(notes, cellar, attic))
    }
  }

  if can_all_be_right(notes, tags) { none } else { :not_together }
}

fn blamed_trip(notes: Notes, cellar: Int, attic: Int) -> Int? {
  var tag = Tags()
  tag.tie(cellar, attic)
  notes.trips.find_where(trip => not can_all_be_right(Notes { ..notes, trips: [trip] }, tag))
}

fn can_all_be_right(notes: Notes, tags: Tags) -> Bool {
  var search = Search(notes)
  gap = notes.wires
  for broken in 0..=gap {
    pins = tags.pairs.map((cellar, attic) => Pin {
      cellar: if cellar == broken { gap } else { cellar },
      attic,
    })

    if search.find(pins + [Pin { cellar: broken, attic: gap }]) is not none { return true }
  }

  false
}
