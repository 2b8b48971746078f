// The bundles that are soldered on one floor, and what the toolbox allows.
import ./ends { places }

// The places of some ends on one floor.
pub type Group = List<Int>

// A group lists its ends from left to right, and none twice, so its size is how many it has.
pub spec fn is_in_order(group: [Int]) -> Bool {
  every later in 0..group.size {
    every earlier in 0..later { group[earlier] < group[later] }
  }
}

// No end is in two of the groups.
pub spec fn are_apart(groups: [Group]) -> Bool {
  every i, first in groups {
    every j, second in groups {
      i == j or every place in first { not second.has(place) }
    }
  }
}

pub spec fn are_in_row(groups: [Group], count: Int) -> Bool {
  every group in groups {
    every place in group { 0 <= place < count }
  }
}

// These groups can be written down for a row of `count`, with no end shown twice.
pub spec fn are_well_formed(groups: [Group], count: Int) -> Bool {
  are_in_row(groups, count)
    and are_apart(groups)
    and every group in groups { group.size > 0 and is_in_order(group) }
}

pub spec fn are_together(groups: [Group], a: Int, b: Int) -> Bool {
  any group in groups { group.has(a) and group.has(b) }
}

// What a house's toolbox can't do.
pub type Limit = unlimited | pairs_only | clamps(Size)

pub fn Limit.allows(self, bundles: [Group]) -> Bool {
  // Bundles are refused only for a third end where the iron joins two, or for want of a clamp.
  spec is_too_thick = self == :pairs_only and any bundle in bundles { bundle.size >= 3 }
  spec lacks_clamp = self is :clamps(count) and count < bundles.size
  claim result == not (is_too_thick or lacks_clamp)

  match self {
    :unlimited => true
    :pairs_only => bundles.all(bundle => bundle.size <= 2)
    :clamps(count) => bundles.size <= count
  }
}

pub type Joints { pub readonly bundles: List<Group> }
  claim every bundle in @bundles { bundle.size >= 2 }
  claim every bundle in @bundles { is_in_order(bundle) }
  claim are_apart(@bundles)

pub fn Joints.new() -> Joints { Joints { bundles: [] } }

pub fn Joints.joins(self, a: Int, b: Int) -> Bool {
  claim result == are_together(@bundles, a, b)

  @bundles.any(bundle => bundle.has(a) and bundle.has(b))
}

pub fn Joints.holds(self, place: Int) -> Bool { @bundles.any(bundle => bundle.has(place)) }

// The iron touches the chosen ends, and any that are joined to one of them.
pub spec fn Joints.is_touched(self, chosen: [Int], place: Int) -> Bool {
  any end in chosen { end == place or @joins(end, place) }
}

// Soldering joins all the ends that the iron touches. It makes no other joint, and undoes none.
pub spec fn is_soldering(before: Joints, chosen: [Int], count: Int, after: Joints) -> Bool {
  every a in 0..count {
    every b in 0..count {
      are_touched = before.is_touched(chosen, a) and before.is_touched(chosen, b)
      a == b or after.joins(a, b) == (before.joins(a, b) or are_touched)
    }
  }
}

// Snipping undoes the chosen ends' joints. It undoes no other joint, and makes none.
pub spec fn is_snipping(before: Joints, chosen: [Int], after: Joints) -> Bool {
  every a: Int {
    every b: Int {
      a == b
        or after.joins(a, b) == (before.joins(a, b) and not chosen.has(a) and not chosen.has(b))
    }
  }
}

// Returns the joints after the chosen ends, in a row of `count`, are soldered together. An end
// that's in a bundle already brings the rest of that bundle with it.
pub fn Joints.soldered(self, chosen: [Int], count: Size) -> Joints {
  claim is_soldering(self, chosen, count, result)
  claim if are_in_row(@bundles, count) { are_in_row(result.bundles, count) }

  // One solder never needs more than one free clamp.
  claim result.bundles.size <= @bundles.size + 1

  merged = places(count).filter(place => chosen.any(end => end == place or @joins(end, place)))
  if merged.size < 2 { return self }

  var bundles = @bundles.filter(bundle => not bundle.any(place => merged.has(place)))
  bundles.push(merged)
  Joints { bundles }
}

// Returns the joints after the chosen ends are cut loose. The rest of each bundle stays together.
pub fn Joints.snipped(self, chosen: [Int]) -> Joints {
  claim is_snipping(self, chosen, result)
  claim every count: Size {
    if are_in_row(@bundles, count) { are_in_row(result.bundles, count) }
  }

  // No toolbox can leave the player stuck with a joint.
  claim every limit: Limit {
    if limit.allows(@bundles) { limit.allows(result.bundles) }
  }

  remains = @bundles.map(bundle => bundle.filter(place => not chosen.has(place)))
  Joints { bundles: remains.filter(bundle => bundle.size >= 2) }
}

// Each end in the row is in one of the groups, with just the ends that it's joined to.
pub spec fn Joints.are_shown_by(self, groups: [Group], count: Int) -> Bool {
  are_well_formed(groups, count) and every a in 0..count {
    every b in 0..count {
      are_together(groups, a, b) == (a == b or are_together(@bundles, a, b))
    }
  }
}

// Returns the bundles, and a group of one for each loose end in a row of `count`.
pub fn Joints.groups(self, count: Size) -> List<Group> {
  proved require are_in_row(@bundles, count)
  claim @are_shown_by(result, count)

  var groups = @bundles
  for place in 0..count {
    // So far, the groups are the bundles and the loose ends to the left of this place.
    invariant are_well_formed(groups, count)
    invariant every a in 0..count {
      every b in 0..count {
        are_together(groups, a, b) == (a == b < place or @joins(a, b))
      }
    }

    if not @holds(place) { groups.push([place]) }
  }

  groups
}

// There is just one way to write a group, so `==` tells whether two have the same ends.
pub proof fn same_ends_same_group(a: [Int], b: [Int]) {
  require is_in_order(a) and is_in_order(b)
  require every place in a { b.has(place) } and every place in b { a.has(place) }
  claim a == b
  decreases a.size

  if a.size > 0 and b.size > 0 { same_ends_same_group(a[..a.size - 1], b[..b.size - 1]) }
}
