import random
import ../ends { places }
import ../job { Job }
import ./model { fitting_answers, random_play }

fn some_answer_has(job: Job, trips: [Trip], cellar: Int, attic: Int) -> Bool {
  fitting_answers(job.wires(), job.has_break(), trips)
    .any(answer => answer.attic_places[cellar] == attic)
}

fn plain_objection(job: Job) -> Objection? {
  for cellar in 0..job.wires() {
    attic = job.tags.pairs.get(cellar) else continue
    if some_answer_has(job, job.trips, cellar, attic) { continue }
    trip = job.trips.find_where(trip => not some_answer_has(job, [trip], cellar, attic))
    return :ruled_out(cellar, attic, trip)
  }

  is_possible = fitting_answers(job.wires(), job.has_break(), job.trips)
    .any(answer => job.tags.pairs.all((cellar, attic) => answer.attic_places[cellar] == attic))
  if is_possible { none } else { :not_together }
}

test "on five wires, it objects just as trying every answer does" {
  set_time_limit(120s)
  has_break = each(false, true)
  var rng = random.new(1), kinds = Set<Text>()
  for _ in 0..400 {
    start = Job(Wiring.tangled(edit rng, 5, has_break), :unlimited)
    var job = random_play(start, rng.below(5), 3, edit rng)
    found = Findings(job.notes())

    // Most tags are ones that could be right, or else few would only be wrong together.
    for _ in 0..rng.below(7) {
      cellar = rng.below(5)
      choices = places(5).filter(attic => found.offers(cellar, attic) or rng.below(5) == 0)
      job.apply(:tag(cellar, choices[rng.below(choices.size)]))
    }

    said = objection(found, job.tags)
    expect said == plain_objection(job)
    kinds.add(match said {
      none => "none"
      some(:not_together) => "not together"
      some(:ruled_out(_, _, none)) => "the trips together"
      some(:ruled_out(_, _, some(trip))) => if trip == 0 {
        "the first trip"
      } else {
        "a later trip"
      }
    })
  }

  expect kinds.size == 5
}
