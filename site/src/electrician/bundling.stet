// How the electrician chooses what to solder, knowing only what's in the notebook.
import random
import ../rules/circuit { Circuit }
import ../rules/ends { End, Floor, places }
import ../rules/houses { House }
import ../rules/job { Job }
import ../rules/joints { Group, Joints }
import ../rules/trips { Trip }
import ../rules/wiring { Wiring }
import ./theories { Theory }

// She weighs this many ways to bundle a floor, unless she finds one that should finish the job.
const ideas_per_visit = 24

// With nothing to go on yet, she begins with bundles of these sizes.
table opening_sizes(house: House) -> List<Int> {
  :cottage   => [2, 3]
  :townhouse => [2, 3, 4, 5]
  :bakery    => [4, 6]
  :inn       => [2, 2, 2, 2, 2, 2, 2]
  :school    => [4, 6]
  :mill      => [8]
  :manor     => [3, 4, 4, 4]
}

pub fn opening(house: House) -> List<Group> {
  var bundles = List<Group>(), from = house.wires - opening_sizes(house).sum()
  for size in opening_sizes(house) {
    bundles.push(places(house.wires)[from..from + size])
    from += size
  }

  bundles
}

// Returns the bundles that leave the least doubt, in the worst of the wirings that she imagines.
pub fn best(job: Job, left: [Theory]) -> List<Group> {
  imagined = imagine(job, left)
  var rng = random.new(job.trips.size)
  var best_bundles = List<Group>(), least_doubt = Int.max_value()
  for attempt in 0..ideas_per_visit {
    bundles = idea(job, edit rng, is_tidy: attempt == 0)
    var doubt = 0
    for wiring in imagined {
      trips = copy job.trips + [foresee(wiring, job.floor(), bundles)]
      doubt = max(doubt, theories.doubt(theories.surviving(left, trips)))
      if doubt >= least_doubt { break }
    }

    if doubt < least_doubt { (best_bundles, least_doubt) = (bundles, doubt) }
    if least_doubt == 0 { break }
  }

  best_bundles
}

// Returns a wiring that fits the notebook, for each end on this floor that may be the broken one.
fn imagine(job: Job, left: [Theory]) -> List<Wiring> {
  by_break = Map.of(left, theory => (theory.broken_end(job.floor()), theory))
  by_break.values().filter_map(theory => theory.example(job.trips))
}

// Returns what the notebook would say about the next trip, if the house were wired this way.
fn foresee(wiring: Wiring, from: Floor, bundles: [Group]) -> Trip {
  var circuit = Circuit { wiring }, joints = Joints()
  for bundle in bundles { joints = joints.soldered(bundle, wiring.count()) }
  circuit.joints(from) = joints

  var trip = Trip { from, soldered: joints.groups(wiring.count()) }
  for place in 0..wiring.count() {
    clip = End { floor: from.other(), place }
    if trip.group_of(clip) is none { trip.heard.push(circuit.buzzing(clip)) }
  }

  trip
}

// Returns some bundles that the toolbox allows.
fn idea(job: Job, edit rng: random.Rng, is_tidy: Bool = false) -> List<Group> {
  sets = twins(job)
  piles = match job.limit {
    :unlimited =>
      deal(sets, sets[0].size + if is_tidy { 0 } else { rng.below(3) }, edit rng, is_tidy)
    // The ends that are left loose make one more pile, which needs no clamp.
    :clamps(count) => deal(sets, count + 1, edit rng, is_tidy)[..count].list()
    :pairs_only => chain(sets)
  }

  piles.filter(pile => pile.size >= 2).map(pile => pile.sorted())
}

// Returns the sets of ends on this floor that nothing has parted yet, with the largest first. Ends
// that were both loose on a trip weren't parted by it.
fn twins(job: Job) -> List<Group> {
  var by_story = Map<List<Group?>, Group>()
  for place in 0..job.wires() {
    groups = job.trips.map(
      trip => trip.groups_on(job.floor()).first_where(group => group.size > 1 and group.has(place))
    )
    by_story.get_or_insert(groups, []).push(place)
  }

  by_story.values().sorted_by(set => -set.size)
}

// Deals out each set like a hand of cards, which parts as many of its ends as can be parted. A
// tidy deal goes round the piles in the same order each time.
fn deal(sets: [Group], pile_count: Size, edit rng: random.Rng, is_tidy: Bool) -> List<Group> {
  var piles = List.filled(pile_count, List<Int>()), order = places(pile_count)
  for set in sets {
    if not is_tidy { rng.shuffle(edit order) }
    for turn, place in set { piles[order[turn % pile_count]].push(place) }
  }

  piles
}

// Pairs the last end of each pair with the first of the next, which makes one path of all the
// wires.
fn chain(pairs: [Group]) -> List<Group> {
  pairs.flat_map(pair => pair)[1..].chunks(2).map(link => link.list())
}
