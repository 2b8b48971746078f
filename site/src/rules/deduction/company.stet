// What one trip shows of the company that each end kept, and why that's all that it shows.
import ../ends { Floor }
import ../hearing { are_linked, is_linked_group }
import ../joints { Group, are_together }
import ../trips { Trip }
import ../wiring { Wiring, wires_never_meet }
import ./end_set { EndSet, each_needs_its_own, widest_row }
import ./notes { explains, is_legible }

part proofs/company

// The ends that were surely in one end's group on one trip, and those that may have been. They
// differ for an end that wasn't noted.
pub data Company { sure: EndSet, possible: EndSet }

pub data Companies { cellar: List<Company>, attic: List<Company> }

pub spec fn may_be_together(groups: [Group], a: Int, b: Int) -> Bool {
  are_together(groups, a, b) or not (are_together(groups, a, a) or are_together(groups, b, b))
}

pub spec fn show_groups(row: [Company], groups: [Group], wires: Size) -> Bool {
  row.size == wires and every a in 0..wires {
    every b: Int {
      row[a].sure.has(b) == (0 <= b < wires and are_together(groups, a, b))
        and row[a].possible.has(b) == (0 <= b < wires and may_be_together(groups, a, b))
    }
  }
}

pub spec fn Companies.show(self, trip: Trip, wires: Size) -> Bool {
  show_groups(@cellar, trip.groups_on(:cellar), wires)
    and show_groups(@attic, trip.groups_on(:attic), wires)
}

pub fn Companies.new(trip: Trip, wires: Size) -> Companies {
  claim result.show(trip, wires)

  Companies {
    cellar: companies(trip.groups_on(:cellar), wires),
    attic: companies(trip.groups_on(:attic), wires),
  }
}

fn companies(groups: [Group], wires: Size) -> List<Company> {
  claim show_groups(result, groups, wires)

  unnoted = EndSet.matching(wires, place => not groups.any(group => group.has(place)))
  List.filled_by(wires, place => {
    sure =
      EndSet.matching(wires, other => groups.any(group => group.has(place) and group.has(other)))
    Company { sure, possible: if unnoted.has(place) { unnoted } else { sure } }
  })
}

// Whether one end's group, but for the broken wire, has more ends than another's can have had.
pub fn Company.outnumbers(self, far: Company, broken: Int) -> Bool {
  @sure.without(broken).size() > far.possible.size()
}

// Two sound wires that were surely together on one floor may have been on the other. One runs from
// `a` to `top_a`, and the other from `b` to `top_b`.
pub spec fn wires_agree(trip: Trip, a: Int, top_a: Int, b: Int, top_b: Int) -> Bool {
  (not are_together(trip.groups_on(:cellar), a, b)
      or may_be_together(trip.groups_on(:attic), top_a, top_b))
    and (not are_together(trip.groups_on(:attic), top_a, top_b)
      or may_be_together(trip.groups_on(:cellar), a, b))
}

pub spec fn sound_wires_agree(trip: Trip, answer: Wiring) -> Bool {
  every a in 0..answer.count() {
    every b in 0..answer.count() {
      if a != b and answer.broken != a and answer.broken != b {
        wires_agree(trip, a, answer.attic_places[a], b, answer.attic_places[b])
      }
    }
  }
}

// No other end was heard with this one.
pub spec fn is_silent(trip: Trip, floor: Floor, place: Int) -> Bool {
  trip.from == floor or every group in trip.heard { group.size == 1 or not group.has(place) }
}

pub spec fn break_is_silent(trip: Trip, answer: Wiring) -> Bool {
  if answer.broken is some(wire) {
    is_silent(trip, :cellar, wire) and is_silent(trip, :attic, answer.attic_places[wire])
  } else {
    true
  }
}

// An answer explains a trip exactly when its sound wires agree, two by two, and its broken one is
// silent.
pub proof fn explaining_goes_by_twos(trip: Trip, answer: Wiring) {
  require is_legible(trip, answer.count())
  claim explains(answer, trip)
    == (sound_wires_agree(trip, answer) and break_is_silent(trip, answer))

  prove if explains(answer, trip) { sound_wires_agree(trip, answer) } by {
    explained_wires_agree(trip, answer)
  }

  prove if explains(answer, trip) { break_is_silent(trip, answer) } by {
    explained_break_is_silent(trip, answer)
  }

  if sound_wires_agree(trip, answer) and break_is_silent(trip, answer) {
    prove every group in trip.heard {
      every a in group {
        every b in 0..answer.count() {
          group.has(b) == are_linked(answer, trip.soldered, trip.from.other(), a, b)
        }
      }
    } by {
      agreeing_wires_are_heard(trip, answer, group, a, b)
    }
  }
}

// A sound wire's sound companions on one floor all have ends among its possible ones on the other.
pub proof fn sizes_agree(companies: Companies, trip: Trip, answer: Wiring, wire: Int) {
  require answer.count() < widest_row and companies.show(trip, answer.count())
  require sound_wires_agree(trip, answer) and 0 <= wire < answer.count() and answer.broken != wire

  spec below = companies.cellar[wire]
  spec above = companies.attic[answer.attic_places[wire]]
  spec broken_below = answer.broken else answer.count()
  spec broken_above = answer.attic_places.get(broken_below) else answer.count()
  claim not below.outnumbers(above, broken_below) and not above.outnumbers(below, broken_above)

  wires_never_meet(answer)
  each_needs_its_own(below.sure.without(broken_below), above.possible, answer.attic_places)

  wires = range_list(0, answer.count()).map(top => answer.attic_places.find(top) else 0)
  prove every top in 0..answer.count() { answer.attic_places.has(top) }
  prove every top in 0..answer.count() {
    0 <= wires[top] < answer.count() and answer.attic_places[wires[top]] == top
  }

  each_needs_its_own(above.sure.without(broken_above), below.possible, wires)
}
