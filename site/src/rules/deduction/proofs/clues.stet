// Why the clues rule out no answer that fits, and let none through that doesn't.
part of clues

proof fn fitting_wires_agree(clues: Clues, answer: Wiring) {
  require clues.notes.fit(answer)
  claim every a in 0..=answer.count() {
    0 <= run_of(answer, a) <= answer.count() and can_run(clues.notes, a, run_of(answer, a))
  }

  claim every a in 0..=answer.count() {
    every b in 0..=answer.count() {
      if a != b {
        run_of(answer, a) != run_of(answer, b)
          and clues.agree(a, run_of(answer, a), b, run_of(answer, b))
      }
    }
  }

  prove every trip in clues.notes.trips {
    sound_wires_agree(trip, answer) and break_is_silent(trip, answer)
  } by {
    explaining_goes_by_twos(trip, answer)
  }

  prove every a in 0..=answer.count() {
    every b in 0..=answer.count() {
      if a != b {
        can_both_run(clues.trips, answer.count(), a, run_of(answer, a), b, run_of(answer, b))
      }
    }
  } by {
    two_fitting_wires_agree(clues, answer, a, b)
  }
}

proof fn two_fitting_wires_agree(clues: Clues, answer: Wiring, a: Int, b: Int) {
  require answer.count() == clues.notes.wires
    and every trip in clues.notes.trips { sound_wires_agree(trip, answer) }
  require 0 <= a <= answer.count() and 0 <= b <= answer.count() and a != b
  claim can_both_run(clues.trips, answer.count(), a, run_of(answer, a), b, run_of(answer, b))

  wires_never_meet(answer)
  gap = answer.count()
  (top_a, top_b) = (run_of(answer, a), run_of(answer, b))
  if b != gap and top_b != gap {
    if a == gap or top_a == gap {
      prove every index, trip in clues.trips {
        not (top_a == gap and trip.cellar[b].outnumbers(trip.attic[top_b], a))
          and not (a == gap and trip.attic[top_b].outnumbers(trip.cellar[b], top_a))
      } by {
        sizes_agree(trip, clues.notes.trips[index], answer, b)
      }
    } else {
      prove every index, trip in clues.trips {
        (not trip.cellar[a].sure.has(b) or trip.attic[top_a].possible.has(top_b))
          and (not trip.attic[top_a].sure.has(top_b) or trip.cellar[a].possible.has(b))
      } by {
        prove wires_agree(clues.notes.trips[index], a, top_a, b, top_b)
      }
    }
  }
}

proof fn agreeing_wires_fit(clues: Clues, answer: Wiring) {
  require answer.count() == clues.notes.wires
  require every a in 0..=answer.count() { can_run(clues.notes, a, run_of(answer, a)) }
  require every a in 0..answer.count() {
    every b in 0..answer.count() {
      a == b
        or clues.agree(a, run_of(answer, a), b, run_of(answer, b))
        or clues.agree(b, run_of(answer, b), a, run_of(answer, a))
    }
  }

  claim clues.notes.fit(answer)

  prove can_run(clues.notes, answer.count(), run_of(answer, answer.count()))
  prove every index, trip in clues.notes.trips {
    every a in 0..answer.count() {
      every b in 0..answer.count() {
        if a != b and answer.broken != a and answer.broken != b {
          wires_agree(trip, a, answer.attic_places[a], b, answer.attic_places[b])
        }
      }
    }
  } by {
    agreeing_wires_agree(clues, index, a, answer.attic_places[a], b, answer.attic_places[b])
  }

  prove every trip in clues.notes.trips { explains(answer, trip) } by {
    explaining_goes_by_twos(trip, answer)
  }
}

proof fn agreeing_wires_agree(clues: Clues, index: Int, a: Int, top_a: Int, b: Int, top_b: Int) {
  require 0 <= index < clues.trips.size
    and every place in [a, top_a, b, top_b] { 0 <= place < clues.notes.wires }
  require clues.agree(a, top_a, b, top_b) or clues.agree(b, top_b, a, top_a)
  claim wires_agree(clues.notes.trips[index], a, top_a, b, top_b)

  prove clues.trips[index].show(clues.notes.trips[index], clues.notes.wires)
  prove can_both_run(clues.trips, clues.notes.wires, a, top_a, b, top_b)
    or can_both_run(clues.trips, clues.notes.wires, b, top_b, a, top_a)
}
