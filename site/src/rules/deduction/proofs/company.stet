// The steps that show that explaining a trip goes by twos.
part of company

proof fn far_ends(answer: Wiring) {
  claim every wire in 0..answer.count() {
    top = answer.attic_places[wire]
    if answer.broken == wire {
      answer.far_place(:cellar, wire) is none and answer.far_place(:attic, top) is none
    } else {
      answer.far_place(:cellar, wire) == top and answer.far_place(:attic, top) == wire
    }
  }

  wires_never_meet(answer)
}

proof fn explained_wires_agree(trip: Trip, answer: Wiring) {
  require explains(answer, trip)
  claim sound_wires_agree(trip, answer)

  far_ends(answer)
  wires_never_meet(answer)
}

proof fn explained_break_is_silent(trip: Trip, answer: Wiring) {
  require is_legible(trip, answer.count()) and explains(answer, trip)
  claim break_is_silent(trip, answer)

  far_ends(answer)
  prove every group in trip.heard { group.size == 1 or group[0] != group[1] }
}

proof fn agreeing_wires_are_heard(trip: Trip, answer: Wiring, group: Group, a: Int, b: Int) {
  require is_legible(trip, answer.count()) and trip.heard.has(group)
  require sound_wires_agree(trip, answer) and break_is_silent(trip, answer)
  require group.has(a) and 0 <= b < answer.count()
  claim group.has(b) == are_linked(answer, trip.soldered, trip.from.other(), a, b)

  if trip.from == :cellar {
    prove answer.attic_places.has(a) and answer.attic_places.has(b)
  }
}
