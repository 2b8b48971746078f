// What the notebook says about one trip on the stairs.
import ./ends { End, Floor }
import ./hearing { is_linked_group }
import ./joints {
  Group, are_apart, are_together, are_well_formed, is_in_order, same_ends_same_group,
}
import ./wiring { Wiring }

// `soldered` has the groups that were left behind on the floor `from`, and `heard` has those that
// the buzzer has found so far on the other floor. A loose or silent end is a group of one.
pub data Trip { from: Floor, soldered: List<Group>, heard: List<Group> = [] }

// Every end that was left behind is in a soldered group. Each group that's heard is just the ends
// that one of those links through sound wires, or else a broken wire's end by itself.
pub spec fn Trip.is_true_of(self, wiring: Wiring) -> Bool {
  are_well_formed(@soldered, wiring.count())
    and every place in 0..wiring.count() { are_together(@soldered, place, place) }
    and are_well_formed(@heard, wiring.count())
    and every group in @heard { is_linked_group(wiring, @soldered, @from.other(), group) }
}

// The earlier trips are as they were, except that more may have been heard on the last of them.
pub spec fn keeps_notes(before: [Trip], after: [Trip]) -> Bool {
  before.size <= after.size and every index, was in before {
    now = after[index]
    now.from == was.from
      and now.soldered == was.soldered
      and now.heard.size >= was.heard.size
      and now.heard[..was.heard.size] == was.heard
      and (now.heard == was.heard or index == after.size - 1)
  }
}

pub fn Trip.groups_on(self, floor: Floor) -> [Group] {
  if floor == @from { @soldered } else { @heard }
}

// Returns how many ends the buzzer has yet to place in a group.
pub fn Trip.unheard(self) -> Int {
  claim every wiring: Wiring {
    if @is_true_of(wiring) {
      result == wiring.count() - count_grouped(@heard, wiring.count())
    }
  } by {
    all_are_grouped(@soldered, wiring.count())
    sizes_add_up(@soldered, wiring.count())

    // No end is heard in two groups either, so none is counted twice.
    sizes_add_up(@heard, wiring.count())
  }

  @soldered.sum(group => group.size) - @heard.sum(group => group.size)
}

pub fn Trip.group_of(self, end: End) -> Group? {
  spec groups = if end.floor == @from { @soldered } else { @heard }
  claim if result is some(group) {
    groups.has(group) and group.has(end.place)
  } else {
    every group in groups { not group.has(end.place) }
  }

  @groups_on(end.floor).first_where(group => group.has(end.place))
}

// A true group that isn't noted yet shares no end with those that are, so it can be added.
pub proof fn true_groups_never_overlap(trip: Trip, wiring: Wiring, group: Group) {
  require trip.is_true_of(wiring)
    and is_linked_group(wiring, trip.soldered, trip.from.other(), group)
  require is_in_order(group) and every place in group { 0 <= place < wiring.count() }
  claim every noted in trip.heard {
    every place in group {
      if noted.has(place) { noted == group }
    }
  } by {
    same_ends_same_group(noted, group)
  }
}

// This is how many ends in a row of `count` are in one of the groups.
pub spec fn count_grouped(groups: [Group], count: Int) -> Int {
  if count <= 0 { return 0 }
  count_grouped(groups, count - 1) + Int(any group in groups { group.has(count - 1) })
}

proof fn sizes_add_up(groups: [Group], count: Int) {
  require are_well_formed(groups, count)
  claim groups.sum(group => group.size) == count_grouped(groups, count)
  decreases groups.size

  if groups.last() is some(last) {
    sizes_add_up(groups[..groups.size - 1], count)
    last_group_adds(groups, last.size, count)
  }
}

proof fn all_are_grouped(groups: [Group], count: Int) {
  require count >= 0 and every place in 0..count { are_together(groups, place, place) }
  claim count_grouped(groups, count) == count
}

// Among the first `count` places, the last group adds the `size` ends that it has there.
proof fn last_group_adds(groups: [Group], size: Int, count: Int) {
  require groups.size > 0 and are_apart(groups)

  spec last = groups[groups.size - 1]

  require is_in_order(last) and 0 <= size <= last.size
  require every index, place in last { place >= 0 and (place < count) == (index < size) }

  claim count_grouped(groups, count) == count_grouped(groups[..groups.size - 1], count) + size

  decreases max(count, 0)

  if count > 0 {
    last_group_adds(groups, if last.has(count - 1) { size - 1 } else { size }, count - 1)
  }
}
