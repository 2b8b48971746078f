// All that's kept between visits. A job is saved as its moves, and is rebuilt by the rules, so no
// saved text can put a house in a state that play couldn't reach.
import json { Json }
import ./deduction/findings { Findings }
import ./houses { House, Seed, wirings_per_house }
import ./job { Job, Move, are_right }
import ./undoing { History, is_slip }

pub data Attempt is Json { seed: Seed, moves: List<Move> = [] }

// A job as the player saw it. Tabs share one save, which may have moved on since.
pub data Snapshot { house: House, attempt: Attempt }

// The saved job is no longer the one that the player saw.
pub type Outdated {}

pub data Score is Json { climbs: Size, target: Size }

pub fn Score.bulbs(self) -> Int {
  if @climbs <= @target { 3 } else if @climbs <= @target + 2 { 2 } else { 1 }
}

pub fn deserves_seal(job: Job, target: Int) -> Bool {
  claim result == (job.is_lit and job.climbs() <= target and job.is_settled())

  job.is_lit and job.climbs() <= target and Findings(job.notes()).settled() == job.wires()
}

// Other files may choose the house, but only the methods here can change a job, a score or a seal.
pub type Progress {
  // This is the wiring of each house that hasn't been tried yet.
  first_seed: Seed,
  pub house: House = :cottage,
  attempts: Map<House, Attempt> = Map(),
  pub readonly bests: Map<House, Score> = Map(),
  pub readonly seals: Set<House> = Set(),
}
  // No play takes a seal away.
  claim every method {
    every house in old @seals { @seals.has(house) }
  }

pub Progress is Json

pub fn Progress.new(first_seed: Seed) -> Progress {
  claim result.bests.size == 0 and result.attempts.size == 0 and result.seals.size == 0

  Progress { first_seed }
}

pub fn Progress.attempt(self) -> Attempt {
  @attempts.get(@house) else Attempt { seed: @first_seed }
}

pub fn Progress.snapshot(self) -> Snapshot { Snapshot { house: @house, attempt: @attempt() } }

pub fn Progress.job(self) -> Job { @house.job(@attempt().seed).after(@attempt().moves) }

// The page shows this job, which is a fresh one after every saved move.
pub fn Progress.history(self) -> History {
  claim identical(result.job, @house.job(@attempt().seed).replayed(@attempt().moves))
  claim if @job() returns rebuilt { identical(result.job, rebuilt) }
  claim every at: Int { (result.slip_at == at) == @has_slip_at(at) }

  History(@house.job(@attempt().seed), @attempt().moves)
}

pub spec fn Progress.has_slip_at(self, at: Int) -> Bool {
  is_slip(@house.job(@attempt().seed), @attempt().moves, @attempt().moves.size, at)
}

// The player stays in the same house, and every other one keeps its job and its score.
pub spec fn keeps_other_houses(before: Progress, after: Progress) -> Bool {
  after.house == before.house and after.first_seed == before.first_seed and every house: House {
    if house != before.house {
      after.attempts.get(house) == before.attempts.get(house)
        and after.bests.get(house) == before.bests.get(house)
    }
  }
}

// No job or score changes unless the player was looking at that job, with all that was done in it.
pub spec fn keeps_unseen_work(before: Progress, seen: Snapshot, after: Progress) -> Bool {
  every house: House {
    attempt = before.attempts.get(house) else Attempt { seed: before.first_seed }
    if house != seen.house or attempt != seen.attempt {
      after.attempts.get(house) == before.attempts.get(house)
        and after.bests.get(house) == before.bests.get(house)
    }
  }
}

// Makes a move in the job that was seen, and records the score and any seal if that lights it.
pub fn Progress.make(edit self, seen: Snapshot, move: Move, target: Size) {
  claim if fails { identical(self, old self) }
  claim keeps_unseen_work(old self, seen, self)

  // A best score is never lost, or replaced by a worse one.
  claim every house, best in old @bests {
    @bests.get(house) is some(now) and now.climbs <= best.climbs
  }

  // The move is saved, so that the job that's rebuilt is the one that it left. `after_one` promises
  // that this job follows from the move.
  spec done = old @job().after_one(move)
  claim succeeds == (seen == old @snapshot() and old @job().allows(move))
  claim if succeeds {
    @attempt().seed == old @attempt().seed
      and identical(@attempt().moves[..], old @attempt().moves + [move])
  }

  claim if seen == old @snapshot() and @job() returns rebuilt { identical(rebuilt, done) }
  claim keeps_other_houses(old self, self)

  // A score is recorded exactly when the move lights the house, for the first time or in fewer
  // climbs.
  spec is_unbeaten = old @bests.get(@house) is some(best) and best.climbs <= done.climbs()
  claim if succeeds and done.is_lit and not is_unbeaten {
    @bests.get(@house) is some(now) and now.climbs == done.climbs() and now.target == target
  } else {
    identical(@bests, old @bests)
  }

  // Nobody earns a score except by switching on with the right tags for the wiring that was dealt.
  claim if not identical(@bests, old @bests) {
    move == :switch_on and old are_right(@job().tags, @house.wiring(@attempt().seed))
  }

  // A house is sealed exactly when it's lit within the target, with every wire settled. No seal is
  // lost.
  spec is_sure = done.is_lit and done.climbs() <= target and done.is_settled()
  claim every house: House {
    @seals.has(house) == (old @seals.has(house) or (succeeds and house == @house and is_sure))
  }

  if seen != @snapshot() { fail Outdated {} }
  var job = @job()
  job.apply(move)
  @attempts.get_or_insert(@house, Attempt { seed: @first_seed }).moves.push(move)
  if not job.is_lit { return }
  if deserves_seal(job, target) { @seals.add(@house) }
  if @bests.get(@house) is some(best) and best.climbs <= job.climbs() { return }
  @bests[@house] = Score { climbs: job.climbs(), target }
}

// Takes back the latest slip in the job that was seen, if it has one. The slip leaves the saved
// moves, along with any after it, which changed nothing.
pub fn Progress.undo(edit self, seen: Snapshot) {
  claim succeeds == (seen == old @snapshot())
  claim keeps_unseen_work(old self, seen, self) and keeps_other_houses(old self, self)
  claim identical(@bests, old @bests) and identical(@seals, old @seals)

  // What's saved is just the moves before the slip, so a reload can't bring it back.
  claim @attempt().seed == old @attempt().seed
  claim every at: Int {
    if succeeds and old @has_slip_at(at) {
      identical(@attempt().moves[..], (old @attempt().moves)[..at])
    }
  }

  // The job is as it was just before the slip, with the same bundles and tags.
  claim if succeeds and @job() returns now {
    every at: Int {
      if old @has_slip_at(at) {
        identical(now, @house.job(@attempt().seed).replayed((old @attempt().moves)[..at]))
      }
    }
  }

  claim if fails { identical(self, old self) }
  claim identical(self, old self) or any at: Int { old @has_slip_at(at) }

  // Nobody gets a climb or a fuse back, loses a note, or puts out a lit house.
  claim if (old self).job() returns was and @job() returns now {
    now.climbs() == was.climbs()
      and now.trips == was.trips
      and now.blown == was.blown
      and now.is_lit == was.is_lit
  }

  if seen != @snapshot() { fail Outdated {} }
  slip_at = @history().slip_at else return
  prove @has_slip_at(slip_at)
  @attempts[@house] = Attempt { ..seen.attempt, moves: seen.attempt.moves[..slip_at] }
}

// Throws away the job that was seen, and starts its house again with the next wiring.
pub fn Progress.rewire(edit self, seen: Snapshot) {
  claim keeps_unseen_work(old self, seen, self)
  claim identical(@bests, old @bests) and identical(@seals, old @seals)
  claim succeeds == (seen == old @snapshot())
  claim if fails { identical(self, old self) }
  claim if succeeds {
    @attempt().moves.is_empty() and @attempt().seed != old @attempt().seed
  }

  claim keeps_other_houses(old self, self)

  if seen != @snapshot() { fail Outdated {} }
  @attempts[@house] = Attempt { seed: (@attempt().seed + 1) % wirings_per_house }
}
