// What the notebook asks of each two wires, in a form that's quick to search.
//
// Each row has one more end here, the gap, whose place is the number of wires. A broken wire is two
// halves, each of which runs to the other floor's gap. Where none is broken, the gaps are one wire.
// So the search needn't know which wire is broken until that matters.
import ../ends { Floor }
import ../joints { Group }
import ./choices { Choices }
import ./end_set { EndSet }
import ./notes { Notes }

// The ends that were surely in one end's group on one trip, and those that may have been. They
// differ for an end that wasn't noted.
data Company { sure: EndSet, possible: EndSet }

data Companies { cellar: List<Company>, attic: List<Company> }

// If cellar end `a` runs to attic end `b`, then `c` can only run to one of `agreeing[a][b][c]`.
pub type Clues { pub readonly notes: Notes, agreeing: List<List<List<EndSet>>> }

pub fn Clues.new(take notes: Notes) -> Clues {
  gap = notes.wires
  trips = notes.trips.map(trip => Companies {
    cellar: companies(trip.groups_on(:cellar), gap),
    attic: companies(trip.groups_on(:attic), gap),
  })

  agreeing = List.filled_by(
    gap + 1,
    cellar => List.filled_by(
      gap + 1,
      attic => List.filled_by(gap + 1, other => agreeing_ends(trips, gap, cellar, attic, other)),
    ),
  )
  Clues { notes, agreeing }
}

fn companies(groups: [Group], wires: Size) -> List<Company> {
  unnoted = EndSet.matching(wires, place => not groups.any(group => group.has(place)))
  List.filled_by(wires, place => {
    sure =
      EndSet.matching(wires, other => groups.any(group => group.has(place) and group.has(other)))
    Company { sure, possible: if unnoted.has(place) { unnoted } else { sure } }
  })
}

fn agreeing_ends(trips: [Companies], gap: Size, cellar: Int, attic: Int, other: Int) -> EndSet {
  if other == cellar { return EndSet() }
  var found = EndSet.row(gap + 1).without(attic)
  if other == gap { return found }

  // Once the broken wire is known, each other wire's group has to be the right size.
  if cellar == gap or attic == gap {
    for place in 0..gap {
      if trips.any(trip => {
        (below, above) = (trip.cellar[other], trip.attic[place])
        (attic == gap and outnumbers(below, cellar, above))
          or (cellar == gap and outnumbers(above, attic, below))
      }) {
        found = found.without(place)
      }
    }

    return found
  }

  // Two sound wires that were surely together on one floor may have been on the other.
  for trip in trips {
    (below, above) = (trip.cellar[cellar], trip.attic[attic])
    if below.sure.has(other) { found = found.within(above.possible.plus(EndSet.only(gap))) }
    if not below.possible.has(other) { found = found.minus(above.sure) }
  }

  found
}

// Whether one end's group, but for the broken wire, has more ends than another's can have had.
fn outnumbers(near: Company, broken: Int, far: Company) -> Bool {
  near.sure.without(broken).size() > far.possible.size()
}

// Returns every end's options, going only by the rule that a broken wire never buzzes.
pub fn Clues.choices(self) -> Choices {
  gap = @notes.wires
  options = List.filled_by(gap + 1, cellar => EndSet.matching(gap + 1, attic => {
    if cellar == gap and attic == gap { return not @notes.has_break }
    if cellar == gap { return @could_be_broken(:attic, attic) }
    attic != gap or @could_be_broken(:cellar, cellar)
  }))

  Choices { open: EndSet.row(gap + 1), options }
}

fn Clues.could_be_broken(self, floor: Floor, place: Int) -> Bool {
  @notes.has_break
    and @notes.trips.all(
      trip => trip.from == floor or trip.heard.all(group => group.size == 1 or not group.has(place))
    )
}

// Returns what's left to choose once this cellar end is taken to run to this attic end.
pub fn Clues.narrowed(self, choices: Choices, cellar: Int, attic: Int) -> Choices {
  agreeing = @agreeing[cellar][attic]
  Choices {
    open: choices.open.without(cellar),
    options: List.filled_by(agreeing.size, other => choices.options[other].within(agreeing[other])),
  }
}
