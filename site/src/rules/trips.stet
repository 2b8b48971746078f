// What the notebook says about one trip on the stairs.
import ./ends { End, Floor }
import ./hearing { is_linked_group }
import ./joints { Group, are_well_formed, is_in_order, same_ends_same_group }
import ./wiring { Wiring }

// `soldered` has the groups that were left behind on the floor `from`, and `heard` has those that
// the buzzer has found so far on the other floor. A loose or silent end is a group of one.
pub data Trip { from: Floor, soldered: List<Group>, heard: List<Group> = [] }

// Each group that's heard is just the ends that one soldered group links through sound wires, or
// else a broken wire's end by itself.
pub spec fn Trip.is_true_of(self, wiring: Wiring) -> Bool {
  are_well_formed(@soldered, wiring.count())
    and are_well_formed(@heard, wiring.count())
    and every group in @heard { is_linked_group(wiring, @soldered, @from.other(), group) }
}

// The earlier trips are as they were, except that more may have been heard on the last of them.
pub spec fn keeps_notes(before: [Trip], after: [Trip]) -> Bool {
  before.size <= after.size and every index, was in before {
    now = after[index]
    now.from == was.from
      and now.soldered == was.soldered
      and now.heard.size >= was.heard.size
      and now.heard[..was.heard.size] == was.heard
      and (now.heard == was.heard or index == after.size - 1)
  }
}

pub fn Trip.groups_on(self, floor: Floor) -> [Group] {
  if floor == @from { @soldered } else { @heard }
}

// Returns how many ends the buzzer has yet to place in a group.
pub fn Trip.unheard(self) -> Int {
  @soldered.sum(group => group.size) - @heard.sum(group => group.size)
}

pub fn Trip.group_of(self, end: End) -> Group? {
  spec groups = if end.floor == @from { @soldered } else { @heard }
  claim if result is some(group) {
    groups.has(group) and group.has(end.place)
  } else {
    every group in groups { not group.has(end.place) }
  }

  @groups_on(end.floor).first_where(group => group.has(end.place))
}

// A true group that isn't noted yet shares no end with those that are, so it can be added.
pub proof fn true_groups_never_overlap(trip: Trip, wiring: Wiring, group: Group) {
  require trip.is_true_of(wiring)
    and is_linked_group(wiring, trip.soldered, trip.from.other(), group)
  require is_in_order(group) and every place in group { 0 <= place < wiring.count() }
  claim every noted in trip.heard {
    every place in group {
      if noted.has(place) { noted == group }
    }
  } by {
    same_ends_same_group(noted, group)
  }
}
