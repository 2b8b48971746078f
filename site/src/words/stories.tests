// A player here does just what a house's hints say, and makes every other choice at random. So if a
// hint changes, change its player too.
import random
import ../electrician/auditor { labelings }
import ../electrician/plan { Plan }
import ../rules/ends { End, places }
import ../rules/houses { Seed, wirings_per_house }
import ../rules/job { Job, Move }
import ../rules/joints { Group }

table opening_sizes(house: House) -> List<Int> {
  :cottage           => [2, 3]
  :townhouse         => [2, 3, 4, 5]
  :bakery or :school => [4, 6]
  :inn               => [2, 2, 2, 2, 2, 2, 2]
  :mill              => [8]
  :manor             => [3, 4, 4, 4]
}

// Returns none if the random choices have gone against a hint.
fn next_bundles(house: House, job: Job, edit rng: random.Rng) -> List<Group>? {
  var heard = copy job.trips[0].heard
  rng.shuffle(edit heard)
  for edit group in heard { rng.shuffle(edit group) }
  match house {
    :cottage | :townhouse => places(5).map(turn => heard.filter_map(group => group.get(turn)))
    :bakery => bakery_bundles(job, edit rng)
    :inn => inn_bundles(heard)
    :school => school_bundles(job, edit rng)
    :mill => mill_bundles(job, edit rng)
    :manor => manor_bundles(heard, edit rng)
  }
}

fn bakery_bundles(job: Job, edit rng: random.Rng) -> List<Group>? {
  piles = spread(alike(job), 3, edit rng)
  if 2 <= piles[0].size < piles[1].size { piles[..2].list() } else { none }
}

fn inn_bundles(heard: [Group]) -> List<Group> {
  heard.sorted_by(group => group.size).flat_map(group => group).chunks(2).map(link => link.list())
}

fn school_bundles(job: Job, edit rng: random.Rng) -> List<Group>? {
  sets = alike(job)
  var piles = spread(sets, 3, edit rng)
  if job.floor() == :attic and piles[0].size == piles[1].size {
    moved = try piles[0].pop()
    piles[1].push(moved)
  }

  // Of the ends that were loose on the first trip, only the third of a set is loose on the last.
  if job.floor() == :cellar {
    for set in sets {
      was_loose = job.trips[0].soldered.has([set[0]])
      if was_loose and set.size < 3 and set.any(place => piles[2].has(place)) { return none }
    }
  }

  if 3 <= piles[0].size <= piles[1].size - 2 { piles[..2].list() } else { none }
}

fn mill_bundles(job: Job, edit rng: random.Rng) -> List<Group> {
  var sets = alike(job)
  for edit set in sets { rng.shuffle(edit set) }
  [sets.flat_map(set => set[..set.size.ceil_div(2)].list())]
}

fn manor_bundles(heard: [Group], edit rng: random.Rng) -> List<Group>? {
  groups = heard.filter(group => group.size > 1)
  bundles = spread(groups, 4 + rng.below(3), edit rng).filter(pile => pile.size > 1)
  mixes = bundles.map(bundle => groups.filter(group => group.any(place => bundle.has(place))))
  if Set.of(mixes).size < mixes.size { return none }

  // These are the sizes of the bundles that each group reaches.
  reaches = groups.map(
    group => group
      .filter_map(place => bundles.first_where(bundle => bundle.has(place))?.size)
      .sorted()
  )
  for index, group in groups {
    if group.size - reaches[index].size > Int(group.size == 4) { return none }
  }

  if Set.of(reaches).size == reaches.size { bundles } else { none }
}

// Returns the sets of ends on this floor that have the same marks.
fn alike(job: Job) -> List<Group> {
  var by_marks = Map<List<Int?>, Group>()
  for place in 0..job.wires() {
    marks = job.trips.map(trip => trip.group_of(End { floor: job.floor(), place })?.size)
    by_marks.get_or_insert(marks, []).push(place)
  }

  by_marks.values()
}

// Spreads each set evenly over some piles.
fn spread(sets: [Group], pile_count: Size, edit rng: random.Rng) -> List<Group> {
  var piles = List.filled(pile_count, List<Int>()), order = places(pile_count)
  for set in sets {
    rng.shuffle(edit order)
    for turn, place in set { piles[order[turn % pile_count]].push(place) }
  }

  piles
}

fn after_trip(job: Job, bundles: [Group]) -> Job {
  job
    .after(bundles.map(bundle => Move.solder(bundle)))
    .after([:climb, :snip(places(job.wires()))])
    .after(places(job.wires()).map(place => Move.buzz(place)))
}

// Whether the hints can be followed, and leave just one labeling after the target number of climbs.
fn do_hints_work(house: House, seed: Seed, edit rng: random.Rng) -> Bool {
  var opening = List<Group>(), from = 0
  for size in opening_sizes(house) {
    opening.push(places(house.wires)[from..from + size])
    from += size
  }

  var job = after_trip(house.job(seed), opening)
  target = Plan(house, seed).target
  for _ in 0..5000 {
    if next_bundles(house, job, edit rng) is some(bundles) { job = after_trip(job, bundles) }
    if job.climbs() == target {
      return labelings(job.trips, house.wires, house.has_break, 2).size == 1
    }
  }

  false
}

test "following a house's hints meets its target, on every wiring" {
  set_time_limit(5m)
  house = each(House.all.filter(hinted => not hints(hinted).is_empty()))
  var rng = random.new(0)
  expect places(wirings_per_house).count(seed => not do_hints_work(house, seed, edit rng)) == 0
}
