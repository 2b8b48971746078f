// Which move can be taken back. Bundles and tags are free to change, but what a climb, a note or
// the main switch has shown can't be unseen, so undoing never goes back past one of those.
import ./ends { Floor }
import ./job { Job, Move }

// Returns the index of the move to undo, in a job that's made of `start` and these moves. That's
// the latest one that changed anything, unless it's on the record.
pub fn latest_slip(start: Job, moves: [Move]) -> Size? {
  var job = start
  var slip: Size? = none
  for index, move in moves {
    next = job.after_one(move)
    if not have_same_record(job, next) {
      slip = none
    } else if not have_same_work(job, next) {
      slip = index
    }

    job = next
  }

  slip
}

fn have_same_record(a: Job, b: Job) -> Bool {
  a.trips == b.trips and a.blown == b.blown and a.is_lit == b.is_lit
}

// Soldering a bundle again moves it in its floor's list, but changes nothing.
fn have_same_work(a: Job, b: Job) -> Bool {
  a.tags == b.tags and Floor.all.all(floor => {
    (first, second) = (a.joints(floor).bundles, b.joints(floor).bundles)
    first.all(bundle => second.has(bundle)) and second.all(bundle => first.has(bundle))
  })
}
