// What the notebook asks of each wire, and of each two wires, in a form that's quick to search.
import ../ends { Floor }
import ../joints { Group }
import ./choices { Choices }
import ./end_set { EndSet }
import ./notes { Notes }

// The ends of the wire that's taken to be broken. Both are empty in a house that has none.
pub data Break { cellar: EndSet, attic: EndSet }

// The ends that were surely in one end's group on one trip, and those that may have been. They
// differ for an end that wasn't noted.
data Company { sure: EndSet, possible: EndSet }

data Companies { cellar: List<Company>, attic: List<Company> }

pub type Clues {
  pub readonly notes: Notes,
  by_trip: List<Companies>,
  // If cellar end `a` is attic end `b`, then `c` can only be in `agreeing[a][b][c]`, unless one of
  // those wires is broken.
  agreeing: List<List<List<EndSet>>>,
}

pub fn Clues.new(take notes: Notes) -> Clues {
  wires = notes.wires
  by_trip = notes.trips.map(trip => Companies {
    cellar: companies(trip.groups_on(:cellar), wires),
    attic: companies(trip.groups_on(:attic), wires),
  })

  agreeing = List.filled_by(
    wires,
    cellar => List.filled_by(
      wires,
      attic => List.filled_by(wires, other => agreeing_ends(by_trip, wires, cellar, attic, other)),
    ),
  )
  Clues { notes, by_trip, agreeing }
}

fn companies(groups: [Group], wires: Size) -> List<Company> {
  unnoted = EndSet.matching(wires, place => not groups.any(group => group.has(place)))
  List.filled_by(wires, place => {
    sure =
      EndSet.matching(wires, other => groups.any(group => group.has(place) and group.has(other)))
    Company { sure, possible: if unnoted.has(place) { unnoted } else { sure } }
  })
}

// Two sound wires that were surely together on one floor may have been on the other.
fn agreeing_ends(by_trip: [Companies], wires: Size, cellar: Int, attic: Int, other: Int) -> EndSet {
  var found = EndSet.matching(wires, place => place != attic)
  for trip in by_trip {
    (below, above) = (trip.cellar[cellar], trip.attic[attic])
    if below.sure.has(other) { found = found.within(above.possible) }
    if not below.possible.has(other) { found = found.minus(above.sure) }
  }

  found
}

// Returns the ways that a wire could be broken, going only by which ends have never buzzed.
pub fn Clues.breaks(self) -> List<Break> {
  if not @notes.has_break { return [Break { cellar: EndSet(), attic: EndSet() }] }
  (below, above) = (@silent(:cellar), @silent(:attic))
  var found = List<Break>()
  for cellar in 0..@notes.wires {
    for attic in 0..@notes.wires {
      if below.has(cellar) and above.has(attic) {
        found.push(Break { cellar: EndSet.only(cellar), attic: EndSet.only(attic) })
      }
    }
  }

  found
}

fn Clues.silent(self, floor: Floor) -> EndSet {
  EndSet.matching(
    @notes.wires,
    place => @notes.trips.all(
      trip => trip.from == floor or trip.heard.all(group => group.size == 1 or not group.has(place))
    ),
  )
}

// Returns each sound wire's options, going by the sizes of its groups.
pub fn Clues.choices(self, broken: Break) -> Choices {
  wires = @notes.wires
  open = EndSet.matching(wires, cellar => not broken.cellar.has(cellar))
  options = List.filled_by(
    wires,
    cellar => EndSet.matching(
      wires,
      attic => open.has(cellar)
        and not broken.attic.has(attic)
        and @by_trip.all(trip => sizes_agree(trip.cellar[cellar], trip.attic[attic], broken)),
    ),
  )
  Choices { open, options }
}

fn sizes_agree(below: Company, above: Company, broken: Break) -> Bool {
  below.sure.minus(broken.cellar).size() <= above.possible.minus(broken.attic).size()
    and above.sure.minus(broken.attic).size() <= below.possible.minus(broken.cellar).size()
}

// Returns what's left to choose once these two ends are taken to be one sound wire.
pub fn Clues.narrowed(self, choices: Choices, cellar: Int, attic: Int) -> Choices {
  agreeing = @agreeing[cellar][attic]
  Choices {
    open: choices.open.minus(EndSet.only(cellar)),
    options: List.filled_by(@notes.wires, other => if other == cellar {
      EndSet()
    } else {
      choices.options[other].within(agreeing[other])
    }),
  }
}
