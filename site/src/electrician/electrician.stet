// The electrician does a house as the player has to, with the buzzer and the stairs.
import ../rules/ends { End }
import ../rules/houses { House }
import ../rules/job { Job, Move }
import ../rules/joints { Group }
import ./bundling
import ./theories

pub type Stumped {}

// `moves` are all that she has made in `job` so far.
type Electrician { job: Job, moves: List<Move> = [] }

// Does a new job from start to finish, and returns the moves that she made.
pub fn carry_out(house: House, take job: Job) -> List<Move> {
  var left = theories.all(job.wires(), job.has_break())
  var she = Electrician { job }
  she.make_trip(bundling.opening(house))
  loop {
    left = theories.surviving(left, she.job.trips)
    if theories.doubt(left) == 0 { break }
    if she.job.climbs() >= she.job.wires() { fail Stumped {} }
    she.make_trip(bundling.best(she.job, left))
  }

  answer = left[0].example(she.job.trips) else fail Stumped {}
  for cellar, attic in answer.attic_places { she.make(:tag(cellar, attic)) }
  she.make(:switch_on)
  she.moves
}

// Solders the bundles, takes the stairs, clears away her old joints there and buzzes every group.
fn Electrician.make_trip(edit self, bundles: [Group]) {
  for bundle in bundles { @make(:solder(bundle)) }
  @make(:climb)

  floor = @job.floor()
  soldered = @job.joints(floor).bundles.flat_map(bundle => bundle)
  if not soldered.is_empty() { @make(:snip(soldered)) }
  for place in 0..@job.wires() {
    if @job.trips.last()?.group_of(End { floor, place }) is none { @make(:buzz(place)) }
  }
}

fn Electrician.make(edit self, take move: Move) {
  @job.apply(move)
  @moves.push(move)
}
