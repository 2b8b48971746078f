// All the evidence that a player has, and what it means for an answer to fit it.
import ../ends { End }
import ../hearing { is_linked_group }
import ../joints { are_together, are_well_formed }
import ../trips { Trip }
import ../wiring { Wiring }

// This has nothing of the hidden wiring, nor any tag or fuse.
pub type Notes {
  pub readonly wires: Size,
  pub readonly has_break: Bool,
  pub readonly trips: List<Trip>,
}
  claim every trip in @trips { is_legible(trip, @wires) }

// Every end that was left behind is in a soldered group, and none was heard in two.
pub spec fn is_legible(trip: Trip, wires: Size) -> Bool {
  are_well_formed(trip.heard, wires)
    and every place in 0..wires { are_together(trip.soldered, place, place) }
}

pub fn Notes.new(wires: Size, has_break: Bool, take trips: List<Trip>) -> Notes {
  proved require every trip in trips { is_legible(trip, wires) }

  Notes { wires, has_break, trips }
}

// The answer would have given every group that was heard on this trip.
pub spec fn explains(answer: Wiring, trip: Trip) -> Bool {
  every group in trip.heard {
    is_linked_group(answer, trip.soldered, trip.from.other(), group)
  }
}

pub spec fn fits(answer: Wiring, wires: Size, has_break: Bool, trips: [Trip]) -> Bool {
  answer.count() == wires
    and (answer.broken is not none) == has_break
    and every trip in trips { explains(answer, trip) }
}

pub spec fn Notes.fit(self, answer: Wiring) -> Bool { fits(answer, @wires, @has_break, @trips) }

// Some answer that fits pairs these two ends.
pub spec fn Notes.allow_pair(self, cellar: Int, attic: Int) -> Bool {
  any answer: Wiring { @fit(answer) and answer.attic_places.get(cellar) == attic }
}

pub spec fn is_broken_at(answer: Wiring, end: End) -> Bool {
  answer.broken is some(wire)
    and end.place == if end.floor == :cellar { wire } else { answer.attic_places[wire] }
}

// Some answer that fits has this end on its broken wire.
pub spec fn Notes.allow_break(self, end: End) -> Bool {
  any answer: Wiring { @fit(answer) and is_broken_at(answer, end) }
}

// Every answer that fits gives this number the same letter.
pub spec fn Notes.settle(self, cellar: Int) -> Bool {
  every first: Wiring {
    every second: Wiring {
      if @fit(first) and @fit(second) {
        first.attic_places.get(cellar) == second.attic_places.get(cellar)
      }
    }
  }
}

pub proof fn settled_has_one_letter(notes: Notes, cellar: Int) {
  claim notes.settle(cellar) == every a: Int {
    every b: Int {
      if notes.allow_pair(cellar, a) and notes.allow_pair(cellar, b) { a == b }
    }
  }

  prove every answer: Wiring {
    if notes.fit(answer) and 0 <= cellar < notes.wires {
      notes.allow_pair(cellar, answer.attic_places[cellar])
    }
  }
}
