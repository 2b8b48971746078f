// What can be worked out from a notebook in which every end has been buzzed on every trip.
//
// The two ends of a sound wire have the same story. On each trip they were in groups of the same
// size, with companions whose own stories are the same. So this sorts the ends into kinds by their
// stories, and a kind that has one end on each floor is a wire.
import ../rules/ends { End, Floor, places }
import ../rules/trips { Trip }
import ../rules/wiring { Wiring }

// This is the kind of the broken wire's ends, which are left out of their companions' stories.
const dead = -1

// A guess at which ends are the broken wire's, with all that follows from it. `kinds` has the
// cellar's ends and then the attic's.
pub type Theory { kinds: List<Int> }

// Returns the theories to start from, which are all the ways that a wire could be broken.
pub fn all(wires: Size, has_break: Bool) -> List<Theory> {
  if not has_break { return [Theory { kinds: List.filled(2 * wires, 0) }] }
  blank = Theory { kinds: List.filled(2 * wires, 0) }
  places(wires).flat_map(cellar => places(wires).map(attic => blank.pairing(cellar, attic, dead)))
}

// Returns the theories that the notebook doesn't rule out, each taken as far as it goes.
pub fn surviving(theories: [Theory], trips: [Trip]) -> List<Theory> {
  theories
    .filter(theory => theory.is_break_silent(trips))
    .filter_map(theory => theory.refined(trips))
}

// Returns how much is still unknown, which is 0 when only one wiring fits.
pub fn doubt(theories: [Theory]) -> Int {
  theories.sum(theory => 1 + places(theory.wires()).sum(wire => theory.matches(wire).size - 1)) - 1
}

pub fn Theory.kinds_on(self, floor: Floor) -> [Int] {
  if floor == :cellar { @kinds[..@wires()] } else { @kinds[@wires()..] }
}

pub fn Theory.broken_end(self, floor: Floor) -> Int? { @kinds_on(floor).find(dead) }

// Returns the places in the attic where this wire could come out.
pub fn Theory.matches(self, wire: Int) -> List<Int> {
  places(@wires()).filter(place => @kinds_on(:attic)[place] == @kinds[wire])
}

// Returns a wiring that fits, by taking the first choice wherever there are several. It may find
// none when the choices aren't all alike, but it always finds the wiring that leaves no choice.
pub fn Theory.example(self, trips: [Trip]) -> Wiring? {
  var theory = self, attic_places = List<Int>()
  for wire in 0..@wires() {
    choices = theory.matches(wire)
    attic_places.push(choices[0])
    if choices.size > 1 {
      theory = try theory.pairing(wire, choices[0], @kinds.size).refined(trips)
    }
  }

  Wiring.of(attic_places, broken: @broken_end(:cellar))
}

fn Theory.wires(self) -> Size { @kinds.size / 2 }

fn Theory.pairing(take self, cellar: Int, attic: Int, kind: Int) -> Theory {
  @kinds[cellar] = kind
  @kinds[@wires() + attic] = kind
  self
}

fn Theory.is_break_silent(self, trips: [Trip]) -> Bool {
  trips.all(trip => {
    place = @broken_end(trip.from.other()) else return true
    trip.heard.has([place])
  })
}

// Splits the kinds until no trip splits them further. Returns none on a contradiction.
fn Theory.refined(self, trips: [Trip]) -> Theory? {
  var theory = self
  loop {
    before = copy theory
    for trip in reverse trips { theory = try theory.split_by(trip) }
    if theory == before { return theory }
  }
}

// Two ends stay of one kind only if their groups on this trip were made of the same kinds.
fn Theory.split_by(self, trip: Trip) -> Theory? {
  var stories = Map<(Int, List<Int>), Int>(), kinds = List<Int>()
  for floor in Floor.all {
    for place, company in @company_on(floor, trip) {
      kind = @kinds_on(floor)[place]
      kinds.push(
        if kind == dead { dead } else { stories.get_or_insert((kind, company), stories.size) }
      )
    }
  }

  split = Theory { kinds }
  if split.kinds_on(:cellar).sorted() == split.kinds_on(:attic).sorted() { split } else { none }
}

// Returns, for each end on a floor, the kinds of the sound wires in its group.
fn Theory.company_on(self, floor: Floor, trip: Trip) -> List<List<Int>> {
  var company = List.filled(@wires(), List<Int>())
  for group in trip.groups_on(floor) {
    kinds = group.map(place => @kinds_on(floor)[place]).filter(kind => kind != dead).sorted()
    for place in group { company[place] = kinds }
  }

  company
}
