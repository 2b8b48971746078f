// The electrician does a house as the player has to, with the buzzer and the stairs.
import ../rules/ends { End }
import ../rules/houses { House }
import ../rules/job { Job, Move }
import ../rules/joints { Group }
import ./bundling
import ./theories

pub type Stumped {}

type Work { job: Job, moves: List<Move> = [] }

// Does a new job from start to finish, and returns the moves that she made.
pub fn carry_out(house: House, take job: Job) -> List<Move> {
  var left = theories.all(job.wires(), job.has_break())
  var work = Work { job }
  work.make_trip(bundling.opening(house))
  loop {
    left = theories.surviving(left, work.job.trips)
    if theories.doubt(left) == 0 { break }
    if work.job.climbs() >= work.job.wires() { fail Stumped {} }
    work.make_trip(bundling.best(work.job, left))
  }

  answer = left[0].example(work.job.trips) else fail Stumped {}
  for cellar, attic in answer.attic_places { work.make(:tag(cellar, attic)) }
  work.make(:switch_on)
  work.moves
}

// Solders the bundles, takes the stairs, clears away her old joints there and buzzes every group.
fn Work.make_trip(edit self, bundles: [Group]) {
  for bundle in bundles { @make(:solder(bundle)) }
  @make(:climb)

  floor = @job.floor()
  soldered = @job.joints(floor).bundles.flat_map(bundle => bundle)
  if not soldered.is_empty() { @make(:snip(soldered)) }
  for place in 0..@job.wires() {
    if @job.trips.last()?.group_of(End { floor, place }) is none { @make(:buzz(place)) }
  }
}

fn Work.make(edit self, take move: Move) {
  @job.apply(move)
  @moves.push(move)
}
