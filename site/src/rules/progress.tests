import random
import ../electrician/plan { Plan }

expect [1, 2, 3, 4, 5].map(climbs => Score { climbs, target: 2 }.bulbs()) == [3, 3, 2, 2, 1]

fn Progress.finish_in(edit self, climbs: Int) {
  for _ in 0..climbs { @make(@snapshot(), :climb, 2) }
  wiring = @house.wiring(@attempt().seed)
  for cellar, attic in wiring.attic_places { @make(@snapshot(), :tag(cellar, attic), 2) }
  @make(@snapshot(), :switch_on, 2)
}

test "the best of several attempts is kept, and each has the next wiring" {
  var progress = Progress { first_seed: wirings_per_house - 1 }
  for climbs in [5, 3, 4] {
    progress.finish_in(climbs)
    progress.rewire(progress.snapshot())
  }

  expect progress.bests.get(:cottage) == Score { climbs: 3, target: 2 }
  expect progress.attempt() == Attempt { seed: 2 }
}

test "each house keeps its own job" {
  var progress = Progress { first_seed: 0 }
  progress.make(progress.snapshot(), :climb, 2)
  progress.house = :inn
  expect progress.job().climbs() == 0
  progress.house = :cottage
  expect progress.job().climbs() == 1 and progress.bests.size == 0
}

test "a blown fuse records no score, and counts in the one that follows" {
  var progress = Progress { first_seed: 0 }
  for place in 0..6 { progress.make(progress.snapshot(), :tag(place, place), 2) }
  progress.make(progress.snapshot(), :switch_on, 2)
  expect progress.bests.size == 0

  progress.finish_in(1)
  expect progress.bests.get(:cottage) == Score { climbs: 3, target: 2 }
}

test "each house keeps its own score, however much better another's is" {
  var progress = Progress { first_seed: 0 }
  progress.finish_in(0)
  progress.house = :inn
  progress.finish_in(7)
  expect House.all.map(house => progress.bests.get(house)?.climbs else -1)
    == [0, -1, -1, 7, -1, -1, -1]
}

test "doing as the electrician does seals just that house, and no later play takes it away" {
  house = each(House.all)
  var progress = Progress { first_seed: 5, house }
  plan = Plan(house, 5)
  for move in plan.moves {
    expect progress.seals.size == 0
    progress.make(progress.snapshot(), move, plan.target)
  }

  for climbs in [0, 9] {
    progress.rewire(progress.snapshot())
    progress.finish_in(climbs)
  }

  expect progress.seals.keys() == [house]
}

test "an undo is of the job that was seen, and leaves the other houses alone" {
  var progress = Progress { first_seed: 0, house: :inn }
  progress.make(progress.snapshot(), :solder([0, 1]), 2)
  in_inn = progress.snapshot()
  progress.house = :cottage
  progress.make(progress.snapshot(), :solder([0, 1]), 2)
  expect progress.undo(in_inn) fails Outdated {}

  in_cottage = progress.snapshot()
  progress.undo(in_cottage)
  expect progress.undo(in_cottage) fails Outdated {}
  expect progress.attempt() == Attempt { seed: 0 }
  progress.house = :inn
  expect progress.snapshot() == in_inn
}

// There are few ends to choose from, so that moves often repeat or overlap.
fn random_move(edit rng: random.Rng) -> Move {
  (a, b) = (rng.below(6), rng.below(6))
  match rng.below(16) {
    0..=3 => :solder([a, b])
    4..=5 => :snip([a, b])
    6..=8 => :buzz(a)
    9..=11 => :tag(a, b)
    12 => :untag(a)
    13 => :climb
    else => :switch_on
  }
}

fn record(job: Job) -> Text {
  "{job.climbs()} {job.trips.sum(trip => trip.heard.size)} {job.is_lit}"
}

fn work(job: Job) -> List<List<Int>> {
  letters = List.filled_by(job.wires(), cellar => job.tags.pairs.get(cellar) else -1)
  job.joints(:cellar).bundles.sorted() + [letters] + job.joints(:attic).bundles.sorted()
}

test "undoing agrees with keeping a pile of the earlier jobs" (seed: u32, house: House) {
  var rng = random.new(seed)
  var progress = Progress { first_seed: 0, house }
  var pile = List<Job>()
  for _ in 0..60 {
    before = progress.job()
    if rng.below(3) == 0 {
      progress.undo(progress.snapshot())
      expect progress.job() == (pile.pop() else before)
    } else {
      progress.make(progress.snapshot(), random_move(edit rng), 2) catch _ { continue }
      after = progress.job()
      if record(after) != record(before) {
        pile.clear()
      } else if work(after) != work(before) {
        pile.push(before)
      }
    }

    expect (progress.history().slip_at is none) == pile.is_empty()
  }
}
