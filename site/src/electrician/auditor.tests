// A second opinion on a notebook. It searches for every labeling that fits, and shares none of the
// electrician's reasoning.
import random
import ../rules/ends { Floor, places }
import ../rules/job { Job, Move }
import ../rules/trips { Trip }
import ../rules/wiring { Wiring }

// A labeling has the attic place of each cellar end.
pub type Labeling = List<Int>

data Wire { cellar: Int, attic: Int }

// For one trip, this has the number of each end's group.
data Grouping { cellar: List<Int>, attic: List<Int>, heard_on: Floor }

// Returns the labelings that fit a notebook in which every end was buzzed, up to `most` of them.
pub fn labelings(trips: [Trip], wires: Size, has_break: Bool, most: Int) -> List<Labeling> {
  groupings = trips.map(trip => grouping(trip, wires))
  var found = Set<Labeling>()
  for broken in possible_breaks(groupings, wires, has_break) {
    Search { groupings, wires, broken, most }.extend([], edit found)
  }

  found.keys()
}

fn grouping(trip: Trip, wires: Size) -> Grouping {
  [cellar, attic] = Floor.all.map(
    floor => places(wires).map(
      place => trip.groups_on(floor).find_where(group => group.has(place)) else panic("not buzzed")
    )
  ) else panic("there are two floors")
  Grouping { cellar, attic, heard_on: trip.from.other() }
}

// A wire can be the broken one only if it was silent on every trip.
fn possible_breaks(groupings: [Grouping], wires: Size, has_break: Bool) -> List<Wire?> {
  if not has_break { return [none] }
  places(wires)
    .flat_map(cellar => places(wires).map(attic => Wire { cellar, attic }))
    .filter(wire => groupings.all(grouping => grouping.is_silent(wire)))
    .map(wire => some(wire))
}

fn Grouping.is_silent(self, wire: Wire) -> Bool {
  (row, place) = if @heard_on == :cellar { (@cellar, wire.cellar) } else { (@attic, wire.attic) }
  sound_ends_with(row, place, none) == 1
}

// Returns the size of an end's group, not counting the broken wire's end.
fn sound_ends_with(row: [Int], place: Int, broken: Int?) -> Int {
  row.count(group => group == row[place]) - Int(broken is some(end) and row[end] == row[place])
}

data Search { groupings: List<Grouping>, wires: Size, broken: Wire?, most: Int }

// Tries each attic end for the next cellar end.
fn Search.extend(self, chosen: Labeling, edit found: Set<Labeling>) {
  if chosen.size == @wires {
    found.add(chosen)
    return
  }

  for attic in 0..@wires {
    if found.size < @most
        and not chosen.has(attic)
        and @fits(chosen, Wire { cellar: chosen.size, attic }) {
      @extend(chosen + [attic], edit found)
    }
  }
}

// On each trip, a sound wire has the same sound companions at both of its ends.
fn Search.fits(self, chosen: [Int], wire: Wire) -> Bool {
  if @broken is some(broken) and (broken.cellar == wire.cellar or broken.attic == wire.attic) {
    return wire == broken
  }

  for Grouping { cellar, attic, .. } in @groupings {
    for other, top in chosen {
      is_with_below = cellar[other] == cellar[wire.cellar]
      is_with_above = attic[top] == attic[wire.attic]
      if @broken?.cellar != other and is_with_below != is_with_above { return false }
    }

    // Comparing the sizes only ends a hopeless search sooner.
    size_below = sound_ends_with(cellar, wire.cellar, @broken?.cellar)
    if size_below != sound_ends_with(attic, wire.attic, @broken?.attic) { return false }
  }

  true
}

fn all_orders(count: Size) -> List<Labeling> {
  var orders: List<Labeling> = [[]]
  for _ in 0..count {
    orders = orders.flat_map(
      order => places(count).filter(place => not order.has(place)).map(place => order + [place])
    )
  }

  orders
}

// On each trip, this solders five ends into three piles at random, and buzzes all the far ends.
fn random_trips(edit rng: random.Rng, count: Int) -> List<Move> {
  var moves = List<Move>()
  for _ in 0..count {
    piles = List.filled_by(5, _ => rng.below(3))
    for pile in 0..3 {
      moves.push(:solder(places(5).filter(place => piles[place] == pile)))
    }

    moves.extend([:climb, :snip(places(5))])
    for place in 0..5 { moves.push(:buzz(place)) }
  }

  moves
}

test "on five wires, the search finds just the wirings that would have given the same notebook" {
  (has_break, trip_count) = (each(false, true), each(0..4))
  breaks: List<Int?> = if has_break { [0, 1, 2, 3, 4] } else { [none] }
  var rng = random.new(trip_count)
  for _ in 0..12 {
    moves = random_trips(edit rng, trip_count)
    trips = Job(Wiring.tangled(edit rng, 5, has_break), :unlimited).after(moves).trips
    fitting = all_orders(5).filter(order => breaks.any(broken => {
      wiring = Wiring.of(order, broken: broken) else panic("it's one to one")
      Job(wiring, :unlimited).after(moves).trips == trips
    }))

    expect labelings(trips, 5, has_break, 120).sorted() == fitting
  }
}
