// What the notebook says about one trip on the stairs.
import ./ends { End, Floor }
import ./joints { Group }

// `soldered` has the groups that were left behind on the floor `from`, and `heard` has those that
// the buzzer has found so far on the other floor. A loose or silent end is a group of one.
pub data Trip { from: Floor, soldered: List<Group>, heard: List<Group> = [] }

pub fn Trip.groups_on(self, floor: Floor) -> [Group] {
  if floor == @from { @soldered } else { @heard }
}

// Returns how many ends the buzzer has yet to place in a group.
pub fn Trip.unheard(self) -> Int {
  @soldered.sum(group => group.size) - @heard.sum(group => group.size)
}

pub fn Trip.group_of(self, end: End) -> Group? {
  @groups_on(end.floor).first_where(group => group.has(end.place))
}
