// Which move can be taken back. Bundles and tags are free to change, but what a climb, a note or
// the main switch has shown can't be unseen, so undoing never goes back past one of those.
import ./ends { Floor }
import ./job { Job, Move, follows }
import ./joints { Group }
import ./tags { Tags }

// The jobs have the same trips and notes, have blown the same fuses, and are both lit or both dark.
pub spec fn have_same_record(a: Job, b: Job) -> Bool {
  a.trips == b.trips and a.blown == b.blown and a.is_lit == b.is_lit
}

// The jobs have the same tags, and the same bundles on both floors, in whatever order.
pub spec fn have_same_work(a: Job, b: Job) -> Bool {
  a.tags == b.tags and every floor: Floor {
    every bundle in a.joints(floor).bundles { b.joints(floor).bundles.has(bundle) }
      and every bundle in b.joints(floor).bundles { a.joints(floor).bundles.has(bundle) }
  }
}

pub type Effect = nothing | on_work | on_record

pub spec fn effect_at(start: Job, moves: [Move], at: Int) -> Effect {
  (before, after) = (start.replayed(moves[..at]), start.replayed(moves[..at + 1]))
  if not have_same_record(before, after) { return :on_record }
  if have_same_work(before, after) { :nothing } else { :on_work }
}

// Of the first `count` moves, this is the latest that changed anything, and it changed only bundles
// or tags.
pub spec fn is_slip(start: Job, moves: [Move], count: Int, at: Int) -> Bool {
  0 <= at < count
    and effect_at(start, moves, at) == :on_work
    and every later in at + 1..count { effect_at(start, moves, later) == :nothing }
}

// `job` is as some moves left it, and `slip_at` is the index of the one to undo.
pub data History { job: Job, slip_at: Size? }

// The page needs both after every move, so one replay finds them.
pub fn History.new(start: Job, moves: [Move]) -> History {
  // The replay begins with `start`, and does just what each move does, in turn.
  claim identical(result.job, start.replayed(moves))
    and identical(start.replayed(moves[..0]), start)
  claim every at, move in moves {
    follows(start.replayed(moves[..at]), move, start.replayed(moves[..at + 1]))
  }

  claim every at: Int {
    (result.slip_at == at) == is_slip(start, moves, moves.size, at)
  }

  claim if result.slip_at is some(at) { have_same_record(start.replayed(moves[..at]), result.job) }

  var job = start
  var slip_at: Size? = none
  for index, move in moves {
    invariant identical(job, start.replayed(moves[..index]))
    invariant every at: Int { (slip_at == at) == is_slip(start, moves, index, at) }
    invariant if slip_at is some(at) { have_same_record(start.replayed(moves[..at]), job) }

    (record, work) = (record_of(job), work_of(job))
    job = job.after_one(move)
    prove identical(job, start.replayed(moves[..index + 1]))
    prove (record_of(job) != record) == (effect_at(start, moves, index) == :on_record)
    prove if record_of(job) == record {
      work.is_left_in(job) == (effect_at(start, moves, index) == :nothing)
    }

    if record_of(job) != record {
      slip_at = none
    } else if not work.is_left_in(job) {
      slip_at = index
    }
  }

  History { job, slip_at }
}

// A move can only add to the record, so counting is enough to see whether it did.
data Record { climbs: Int, latest_notes: Size?, is_lit: Bool }

fn record_of(job: Job) -> Record {
  Record { climbs: job.climbs(), latest_notes: job.trips.last()?.heard.size, is_lit: job.is_lit }
}

// This is all that can change without a climb.
data Work { bundles: List<Group>, tags: Tags }

fn work_of(job: Job) -> Work {
  Work { bundles: job.joints(job.floor()).bundles, tags: job.tags }
}

// Soldering a bundle again moves it in its floor's list, but changes nothing.
fn Work.is_left_in(self, job: Job) -> Bool {
  bundles = job.joints(job.floor()).bundles
  job.tags == @tags
    and bundles.all(bundle => @bundles.has(bundle))
    and @bundles.all(bundle => bundles.has(bundle))
}
