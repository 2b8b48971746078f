// All that's kept between visits. A job is saved as its moves, and is rebuilt by the rules, so no
// saved text can put a house in a state that play couldn't reach.
import json { Json }
import ./houses { House, Seed, wirings_per_house }
import ./job { Job, Move }

pub data Attempt is Json { seed: Seed, moves: List<Move> = [] }

pub data Score is Json { climbs: Size, target: Size }

pub fn Score.bulbs(self) -> Int {
  if @climbs <= @target { 3 } else if @climbs <= @target + 2 { 2 } else { 1 }
}

pub data Progress is Json {
  // This is the wiring of each house that hasn't been tried yet.
  first_seed: Seed,
  house: House = :cottage,
  attempts: Map<House, Attempt> = Map(),
  bests: Map<House, Score> = Map(),
}

pub fn Progress.attempt(self) -> Attempt {
  @attempts.get(@house) else Attempt { seed: @first_seed }
}

pub fn Progress.job(self) -> Job { @house.job(@attempt().seed).after(@attempt().moves) }

// Makes a move in the current house, and records the score if that lights it.
pub fn Progress.make(edit self, move: Move, target: Size) {
  claim if fails { identical(self, old self) }

  // A best score is never lost, or replaced by a worse one.
  claim every house, best in old @bests {
    @bests.get(house) is some(now) and now.climbs <= best.climbs
  }

  var job = @job()
  job.apply(move)
  @attempts.get_or_insert(@house, Attempt { seed: @first_seed }).moves.push(move)
  if not job.is_lit { return }
  if @bests.get(@house) is some(best) and best.climbs <= job.climbs() { return }
  @bests[@house] = Score { climbs: job.climbs(), target }
}

// Starts the current house again, with its next wiring.
pub fn Progress.rewire(edit self) {
  claim identical(@bests, old @bests)

  @attempts[@house] = Attempt { seed: (@attempt().seed + 1) % wirings_per_house }
}
