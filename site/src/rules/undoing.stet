// Which move can be taken back. Bundles and tags are free to change, but what a climb, a note or
// the main switch has shown can't be unseen, so undoing never goes back past one of those.
import ./job { Job, Move }
import ./joints { Group }
import ./tags { Tags }

// `job` is as some moves left it, and `slip` is the index of the one to undo. That's the latest
// that changed anything, unless it's on the record.
pub data History { job: Job, slip: Size? }

// The page needs both after every move, so one replay finds them.
pub fn History.new(start: Job, moves: [Move]) -> History {
  var job = start
  var slip: Size? = none
  for index, move in moves {
    (record, work) = (record_of(job), work_of(job))
    job = job.after_one(move)
    if record_of(job) != record { slip = none } else if not work.is_left_in(job) { slip = index }
  }

  History { job, slip }
}

// A move can only add to the record, so counting is enough to see whether it did.
data Record { climbs: Int, latest_notes: Size?, is_lit: Bool }

fn record_of(job: Job) -> Record {
  Record { climbs: job.climbs(), latest_notes: job.trips.last()?.heard.size, is_lit: job.is_lit }
}

// This is all that can change without a climb.
data Work { bundles: List<Group>, tags: Tags }

fn work_of(job: Job) -> Work {
  Work { bundles: job.joints(job.floor()).bundles, tags: job.tags }
}

// Soldering a bundle again moves it in its floor's list, but changes nothing.
fn Work.is_left_in(self, job: Job) -> Bool {
  bundles = job.joints(job.floor()).bundles
  job.tags == @tags
    and bundles.all(bundle => @bundles.has(bundle))
    and @bundles.all(bundle => bundles.has(bundle))
}
