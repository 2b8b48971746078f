// The player's labels, each of which says that a cellar end and an attic end are one wire.
import ./ends { End }

// `pairs` goes from a place in the cellar to a place in the attic.
pub type Tags { pub readonly pairs: Map<Int, Int> }
  // No attic end is tagged with two cellar ends.
  claim every a, top_of_a in @pairs {
    every b, top_of_b in @pairs { a == b or top_of_a != top_of_b }
  }

pub fn Tags.new() -> Tags { Tags { pairs: Map() } }

// A new tag replaces any that either of its ends had, and no other tag comes or goes.
pub spec fn is_tagging(before: Tags, cellar: Int, attic: Int, after: Tags) -> Bool {
  after.pairs.get(cellar) == attic and every other: Int {
    top = before.pairs.get(other)
    other == cellar or after.pairs.get(other) == if top == attic { none } else { top }
  }
}

pub spec fn is_untagging(before: Tags, cellar: Int, after: Tags) -> Bool {
  not after.pairs.has(cellar) and every other: Int {
    other == cellar or after.pairs.get(other) == before.pairs.get(other)
  }
}

pub fn Tags.write(edit self, cellar: Int, attic: Int) {
  claim is_tagging(old self, cellar, attic, self)

  @pairs.retain((_, top) => top != attic)
  @pairs[cellar] = attic
}

pub fn Tags.remove(edit self, cellar: Int) {
  claim is_untagging(old self, cellar, self)

  _ = @pairs.swap_remove(cellar)
}

// Returns the end on the other floor that this one is tagged with.
pub fn Tags.partner(self, end: End) -> End? {
  if end.floor == :cellar {
    return End { floor: :attic, place: try @pairs.get(end.place) }
  }

  for cellar, attic in @pairs {
    if attic == end.place { return End { floor: :cellar, place: cellar } }
  }

  none
}
