// Some of the ends in a row, kept as a bit for each, since the search makes millions of these.

pub const widest_row = 16

pub type EndSet { bits: u16 }

pub fn EndSet.new() -> EndSet {
  claim every place: Int { not result.has(place) }

  EndSet { bits: 0 }
}

pub fn EndSet.only(place: Int) -> EndSet {
  require 0 <= place < widest_row
  claim every other: Int { result.has(other) == (other == place) }

  EndSet { bits: u16(1) << place }
}

pub fn EndSet.row(count: Size) -> EndSet {
  require count <= widest_row
  claim every place: Int { result.has(place) == (0 <= place < count) }

  EndSet { bits: u16((1 << count) - 1) }
}

// Returns the places in a row of `count` that pass the test.
pub fn EndSet.matching(count: Size, is_wanted: fn(Int) -> Bool) -> EndSet {
  require count <= widest_row
  claim every place: Int {
    result.has(place) == (0 <= place < count and is_wanted(place))
  }

  var found = EndSet()
  for place in 0..count {
    if is_wanted(place) { found = found.plus(EndSet.only(place)) }
  }

  found
}

pub fn EndSet.has(self, place: Int) -> Bool {
  0 <= place < widest_row and (@bits >> place) & 1 == 1
}

pub fn EndSet.is_empty(self) -> Bool {
  claim if result {
    every place: Int { not @has(place) }
  }

  @bits == 0
}

pub fn EndSet.size(self) -> Int { @bits.count_ones() }

pub fn EndSet.first(self) -> Int? {
  claim if result is some(place) { @has(place) } else { @size() == 0 }

  if @bits == 0 { none } else { @bits.trailing_zeros() }
}

pub fn EndSet.plus(self, other: EndSet) -> EndSet {
  claim every place: Int { result.has(place) == (@has(place) or other.has(place)) }

  EndSet { bits: @bits | other.bits }
}

pub fn EndSet.minus(self, other: EndSet) -> EndSet {
  claim every place: Int { result.has(place) == (@has(place) and not other.has(place)) }

  EndSet { bits: @bits & ~other.bits }
}

pub fn EndSet.within(self, other: EndSet) -> EndSet {
  claim every place: Int { result.has(place) == (@has(place) and other.has(place)) }

  EndSet { bits: @bits & other.bits }
}

pub fn EndSet.without(self, place: Int) -> EndSet {
  require 0 <= place < widest_row
  claim every other: Int { result.has(other) == (@has(other) and other != place) }
  claim result.size() == @size() - Int(@has(place))

  @minus(EndSet.only(place))
}

// If each end of one set runs to its own end of another, that one is at least as large.
pub proof fn each_needs_its_own(from: EndSet, to: EndSet, runs: [Int]) {
  require every place: Int {
    if from.has(place) {
      place < runs.size and 0 <= runs[place] < widest_row and to.has(runs[place])
    }
  }

  require every a in 0..runs.size {
    every b in 0..runs.size {
      if a != b and from.has(a) and from.has(b) { runs[a] != runs[b] }
    }
  }

  claim from.size() <= to.size()
  decreases from.size()

  if from.first() is some(place) {
    each_needs_its_own(from.without(place), to.without(runs[place]), runs)
  }
}

expect EndSet.matching(15, place => place % 7 == 0).minus(EndSet.only(0)).first() == 7
expect EndSet.only(15).plus(EndSet.only(3)).size() == 2 and not EndSet.only(3).has(-1)
