// A slow and plain account of what fits. It tries the buzzer on every wiring that there could be.
import random
import ../circuit { Circuit }
import ../ends { End, places }
import ../job { Job }
import ../joints { Joints }
import ../trips { Trip }
import ../wiring { Wiring }

pub fn fitting_answers(wires: Size, has_break: Bool, trips: [Trip]) -> List<Wiring> {
  var orders: List<List<Int>> = [[]]
  for _ in 0..wires {
    orders = orders.flat_map(
      order => places(wires).filter(place => not order.has(place)).map(place => order + [place])
    )
  }

  breaks: List<Int?> = if has_break { places(wires).map(wire => some(wire)) } else { [none] }
  var answers = orders.flat_map(order => breaks.filter_map(wire => Wiring.of(order, broken: wire)))
  for trip in trips {
    var joints = Joints()
    for group in trip.soldered { joints = joints.soldered(group, wires) }
    answers.retain(wiring => {
      var circuit = Circuit { wiring }
      circuit.joints(trip.from) = joints
      trip.heard.all(
        group => circuit.buzzing(End { floor: trip.from.other(), place: group[0] }) == group
      )
    })
  }

  answers
}

// On each trip, this solders some piles at random, and makes up to `most_buzzes` buzzes. Now and
// then it forgets to snip first, so that some aren't noted.
pub fn random_play(take job: Job, trips: Int, most_buzzes: Int, edit rng: random.Rng) -> Job {
  ends = places(job.wires())
  for _ in 0..trips {
    pile_count = 2 + rng.below(ends.size - 1)
    piles = ends.map(_ => rng.below(pile_count))
    for pile in 0..pile_count {
      job = job.after_one(:solder(ends.filter(end => piles[end] == pile)))
    }

    job.apply(:climb)
    if rng.below(5) > 0 { job.apply(:snip(ends)) }
    for _ in 0..rng.below(most_buzzes + 1) { job.apply(:buzz(rng.below(ends.size))) }
    job.apply(:snip(ends))
  }

  job
}
