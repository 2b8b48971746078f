// A test can't time the page, so these count the dead ends, which are where the time goes. The two
// written notebooks came from a program that looked for slow ones.
import random
import ../ends { places }
import ../houses { House }
import ../job { Job }
import ../joints { Group }
import ./model { random_play }

// Chromium takes about half a second over this many.
const most_dead_ends = 15_000

fn dead_ends_of(job: Job) -> Int {
  var search = Search(job.notes())
  for cellar in 0..=job.wires() {
    for attic in 0..=job.wires() { _ = search.find([Pin { cellar, attic }]) }
  }

  search.dead_ends.size
}

// Solders these bundles in the cellar, buzzes those ends in the attic, and comes back.
fn round_trip(edit job: Job, bundles: [Group], buzzed: [Int]) {
  for bundle in bundles { job.apply(:solder(bundle)) }
  job.apply(:climb)
  for place in buzzed { job.apply(:buzz(place)) }
  job.apply(:climb)
  job.apply(:snip(places(15)))
}

test "threes that cross each other are quick, though any wire may be the broken one" {
  var job = House.manor.job(0)
  round_trip(edit job, [[3, 6, 10], [1, 2, 4], [0, 9, 14], [8, 11, 12], [5, 7, 13]], [2])
  round_trip(edit job, [[0, 7, 10], [6, 9, 12], [1, 3, 11], [2, 4, 8], [5, 13, 14]], [8])
  round_trip(edit job, [[3, 8, 10], [0, 1, 13], [4, 5, 11], [2, 9, 12], [6, 7, 14]], [10])
  expect dead_ends_of(job) < most_dead_ends
}

test "pairs that are heard one or two to a trip are quick" {
  var job = House.townhouse.job(0)
  round_trip(edit job, [[0, 13], [9, 12], [3, 4], [6, 8]], [11, 8])
  round_trip(edit job, [[0, 1], [2, 4], [6, 7], [8, 11], [5, 12], [9, 10], [3, 14]], [14, 4])
  round_trip(edit job, [[12, 14], [0, 2], [1, 4], [5, 8], [10, 13], [6, 7], [9, 11]], [10, 9])
  round_trip(edit job, [[0, 10], [9, 11], [1, 12], [3, 5], [2, 4], [6, 7], [8, 14]], [13])
  round_trip(edit job, [[6, 11], [4, 5], [2, 12], [1, 8], [10, 13], [7, 9], [3, 14]], [0])
  round_trip(edit job, [[1, 8], [2, 4], [7, 12], [0, 5], [9, 11], [3, 14], [10, 13]], [7])
  expect dead_ends_of(job) < most_dead_ends
}

test "up to thirty partly buzzed trips are quick, in every house" {
  set_time_limit(120s)
  (house, trips) = (each(House.all), each(3, 6, 12, 30))
  var rng = random.new(trips)
  for seed in 0..10 {
    expect dead_ends_of(random_play(house.job(seed), trips, 1 + seed % 2, edit rng))
      < most_dead_ends
  }
}
