import random
import ../rules/job { Job }

type Pile = Int where 0 <= it < 3
type Visit = (Pile, Pile, Pile, Pile, Pile)

// Solders five ends into the given piles on each visit, and buzzes them all after each climb.
fn notebook(wiring: Wiring, visits: [Visit]) -> List<Trip> {
  var job = Job(wiring, :unlimited)
  for (a, b, c, d, e) in visits {
    piles = [a, b, c, d, e]
    for pile in 0..3 {
      job.apply(:solder(places(5).filter(place => piles[place] == pile)))
    }

    job.apply(:climb)
    job.apply(:snip(places(5)))
    for place in 0..5 { job.apply(:buzz(place)) }
  }

  job.trips
}

fn five_wires(broken: Int?) -> Wiring {
  Wiring.of([3, 0, 4, 1, 2], broken: broken) else panic("it's one to one")
}

test "one trip tells bundles of different sizes apart, but not the wires in them" {
  [theory] =
    surviving(all(5, false), notebook(five_wires(none), [(0, 0, 1, 1, 1)])) else panic("one")
  expect theory.matches(0) == [0, 3] and theory.matches(4) == [1, 2, 4]
  expect doubt([theory]) == 2 * 1 + 3 * 2
}

test "a bundle of five that's heard as four has the break, at any of its cellar ends" {
  left = surviving(all(5, true), notebook(five_wires(2), [(0, 0, 0, 0, 0)]))
  expect left.filter_map(theory => theory.broken_end(:cellar)) == [0, 1, 2, 3, 4]
  expect left.all(theory => theory.broken_end(:attic) == 4)
}

test "the true wiring is never ruled out, and any example fits" (seed: u16, visits: List<Visit>) {
  var rng = random.new(seed)
  wiring = Wiring.tangled(edit rng, 5, seed % 2 == 0)
  trips = notebook(wiring, visits)
  left = surviving(all(5, seed % 2 == 0), trips)

  expect left.any(
    theory => theory.broken_end(:cellar) == wiring.broken
      and places(5).all(wire => theory.matches(wire).has(wiring.attic_places[wire]))
  )
  for theory in left {
    if theory.example(trips) is some(example) { expect notebook(example, visits) == trips }
  }

  if doubt(left) == 0 { expect left[0].example(trips) == wiring }
}
