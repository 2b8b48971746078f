// Some of the ends in a row, kept as a bit for each, since the search makes millions of these.

pub const widest_row = 16

pub type EndSet { bits: u16 }

pub fn EndSet.new() -> EndSet { EndSet { bits: 0 } }

pub fn EndSet.only(place: Int) -> EndSet {
  require 0 <= place < widest_row

  EndSet { bits: u16(1) << place }
}

// Returns the places in a row of `count` that pass the test.
pub fn EndSet.matching(count: Size, is_wanted: fn(Int) -> Bool) -> EndSet {
  var found = EndSet()
  for place in 0..count {
    if is_wanted(place) { found = found.plus(EndSet.only(place)) }
  }

  found
}

pub fn EndSet.has(self, place: Int) -> Bool {
  0 <= place < widest_row and (@bits >> place) & 1 == 1
}

pub fn EndSet.is_empty(self) -> Bool { @bits == 0 }

pub fn EndSet.size(self) -> Int { @bits.count_ones() }

pub fn EndSet.first(self) -> Int? {
  if @bits == 0 { none } else { @bits.trailing_zeros() }
}

pub fn EndSet.plus(self, other: EndSet) -> EndSet { EndSet { bits: @bits | other.bits } }

pub fn EndSet.minus(self, other: EndSet) -> EndSet { EndSet { bits: @bits & ~other.bits } }

pub fn EndSet.within(self, other: EndSet) -> EndSet { EndSet { bits: @bits & other.bits } }

expect EndSet.matching(15, place => place % 7 == 0).minus(EndSet.only(0)).first() == 7
expect EndSet.only(15).plus(EndSet.only(3)).size() == 2 and not EndSet.only(3).has(-1)

pub fn EndSet.row(count: Size) -> EndSet {
  require count <= widest_row

  EndSet { bits: u16((1 << count) - 1) }
}

pub fn EndSet.without(self, place: Int) -> EndSet { @minus(EndSet.only(place)) }
