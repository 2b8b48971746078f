import random
import ../../electrician/auditor { labelings }
import ../../electrician/plan { Plan }
import ../ends { Floor }
import ../houses { House }
import ../job { Job }
import ./model { fitting_answers, random_play }
import ../wiring { Wiring }

fn place_of(answer: Wiring, wire: Int, floor: Floor) -> Int {
  if floor == :cellar { wire } else { answer.attic_places[wire] }
}

test "on a few wires, it finds just what trying every answer finds" {
  set_time_limit(120s)
  (wires, has_break, trips) = (each(4, 6), each(false, true), each(0, 1, 2, 3, 5, 9))
  var rng = random.new(trips)
  for _ in 0..25 {
    start = Job(Wiring.tangled(edit rng, wires, has_break), :unlimited)
    job = random_play(start, trips, 1 + rng.below(5), edit rng)
    answers = fitting_answers(wires, has_break, job.trips)
    found = Findings(job.notes())
    settled = places(wires).filter(
      wire => answers.all(answer => answer.attic_places[wire] == answers[0].attic_places[wire])
    )
    expect found.settled() == settled.size
    for floor in Floor.all {
      for place in 0..wires {
        end = End { floor, place }
        partners = places(wires).filter(far => answers.any(answer => {
          if floor == :cellar {
            answer.attic_places[place] == far
          } else {
            answer.attic_places[far] == place
          }
        }))

        expect found.partners(end) == partners
        expect found.is_settled(end)
          == settled.any(wire => place_of(answers[0], wire, floor) == place)
        expect found.could_be_broken(end) == answers.any(
          answer => answer.broken is some(wire) and place_of(answer, wire, floor) == place
        )
      }
    }
  }
}

test "on fifteen wires that were all buzzed, it agrees with the electrician's auditor" {
  set_time_limit(120s)
  house = each(House.townhouse, House.manor)
  var rng = random.new(0), compared = 0
  for seed in 0..100 {
    job = random_play(house.job(seed), 2, 200, edit rng)
    if job.trips.any(trip => trip.unheard() > 0) { continue }
    answers = labelings(job.trips, 15, house.has_break, 500)
    if answers.size == 500 { continue }
    found = Findings(job.notes())
    for cellar in 0..15 {
      for attic in 0..15 {
        expect found.offers(cellar, attic) == answers.any(answer => answer[cellar] == attic)
      }
    }

    compared += 1
  }

  expect compared >= 20
}

test "the electrician's notes settle nothing at first, and every wire by the end" {
  (house, seed) = (each(House.all), each(0, 199))
  expect Findings(house.job(seed).notes()).settled() == 0
  expect Findings(house.job(seed).after(Plan(house, seed).moves).notes()).settled() == house.wires
}

test "however little is buzzed, on up to thirty trips, the true wires are never ruled out" {
  set_time_limit(120s)
  (house, trips) = (each(House.all), each(1, 4, 30))
  var rng = random.new(trips)
  for seed in 0..10 {
    found = Findings(random_play(house.job(seed), trips, 2, edit rng).notes())
    truth = house.wiring(seed)
    for cellar, attic in truth.attic_places {
      expect found.offers(cellar, attic)
      if truth.broken == cellar {
        expect found.could_be_broken(End { floor: :cellar, place: cellar })
        expect found.could_be_broken(End { floor: :attic, place: attic })
      }
    }
  }
}
