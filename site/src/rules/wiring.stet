// What's hidden in the walls: which cellar end is which attic end, and which wire is broken.
import random
import ./ends { Floor, places }

// A wire is known by the place of its cellar end, and `attic_places` says where each comes out.
pub type Wiring { pub readonly attic_places: List<Int>, pub readonly broken: Int? }
  // Each cellar end matches one attic end, and each attic end matches one cellar end.
  claim is_one_to_one(@attic_places)
  claim if @broken is some(wire) { 0 <= wire < @attic_places.size }

fn is_one_to_one(attic_places: [Int]) -> Bool {
  claim result
    == (every place in attic_places { 0 <= place < attic_places.size }
      and every place in 0..attic_places.size { attic_places.count_of(place) == 1 })

  attic_places.all(place => 0 <= place < attic_places.size)
    and places(attic_places.size).all(place => attic_places.count(other => other == place) == 1)
}

// Returns none unless the ends match one to one, and any broken wire is among them.
pub fn Wiring.of(attic_places: [Int], broken: Int? = none) -> Wiring? {
  if not is_one_to_one(attic_places) { return none }
  if broken is some(wire) and not (0 <= wire < attic_places.size) { return none }
  Wiring { attic_places, broken }
}

pub fn Wiring.tangled(edit rng: random.Rng, count: Size, has_break: Bool) -> Wiring {
  require count > 0
  claim result.count() == count
  claim (result.broken is not none) == has_break

  var attic_places = places(count)
  rng.shuffle(edit attic_places)
  Wiring { attic_places, broken: if has_break { rng.below(count) } else { none } }
}

pub fn Wiring.count(self) -> Size { @attic_places.size }

// This is the place on the other floor that an end's wire carries current to, unless it's broken.
pub spec fn Wiring.far_place(self, floor: Floor, place: Int) -> Int? {
  claim if result is some(far) { 0 <= far < @count() and 0 <= place < @count() }

  wire = if floor == :cellar { place } else { try @attic_places.find(place) }
  top = try @attic_places.get(wire)
  if @broken == wire { return none }
  if floor == :cellar { top } else { wire }
}

// No two wires come out at the same attic end.
pub proof fn wires_never_meet(wiring: Wiring) {
  claim every later in 0..wiring.count() {
    every earlier in 0..later { wiring.attic_places[earlier] != wiring.attic_places[later] }
  } by {
    if wiring.attic_places[earlier] == wiring.attic_places[later] {
      count_of_repeated(wiring.attic_places, earlier, later)
    }
  }
}
