// The bundles that are soldered on one floor, and what the toolbox allows.
import ./ends { places }

// The places of some ends on one floor.
pub type Group = List<Int>

// What a house's toolbox can't do.
pub type Limit = unlimited | pairs_only | clamps(Size)

pub fn Limit.allows(self, bundles: [Group]) -> Bool {
  match self {
    :unlimited => true
    :pairs_only => bundles.all(bundle => bundle.size <= 2)
    :clamps(count) => bundles.size <= count
  }
}

pub type Joints { pub readonly bundles: List<Group> }
  claim every bundle in @bundles { bundle.size >= 2 }

pub fn Joints.new() -> Joints { Joints { bundles: [] } }

pub fn Joints.joins(self, a: Int, b: Int) -> Bool {
  @bundles.any(bundle => bundle.has(a) and bundle.has(b))
}

pub fn Joints.holds(self, place: Int) -> Bool { @bundles.any(bundle => bundle.has(place)) }

// Returns the joints after the chosen ends, in a row of `count`, are soldered together. An end
// that's in a bundle already brings the rest of that bundle with it.
pub fn Joints.soldered(self, chosen: [Int], count: Size) -> Joints {
  merged = places(count).filter(place => chosen.any(end => end == place or @joins(end, place)))
  if merged.size < 2 { return self }

  var bundles = @bundles.filter(bundle => not bundle.any(place => merged.has(place)))
  bundles.push(merged)
  Joints { bundles }
}

// Returns the joints after the chosen ends are cut loose. The rest of each bundle stays together.
pub fn Joints.snipped(self, chosen: [Int]) -> Joints {
  remains = @bundles.map(bundle => bundle.filter(place => not chosen.has(place)))
  Joints { bundles: remains.filter(bundle => bundle.size >= 2) }
}

// Returns the bundles, and a group of one for each loose end in a row of `count`.
pub fn Joints.groups(self, count: Size) -> List<Group> {
  var groups = @bundles
  for place in 0..count {
    if not @holds(place) { groups.push([place]) }
  }

  groups
}
