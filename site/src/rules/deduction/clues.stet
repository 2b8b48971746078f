// What the notebook asks of each two wires, in a form that's quick to search.
//
// Each row has one more end here, the gap, whose place is the number of wires. A broken wire is two
// halves, each of which runs to the other floor's gap. Where none is broken, the gaps are one wire.
// So the search needn't know which wire is broken until that matters.
import ../ends { Floor }
import ../wiring { Wiring, wires_never_meet }
import ./choices { Choices, Runs }
import ./company {
  Companies, break_is_silent, explaining_goes_by_twos, is_silent, sizes_agree, sound_wires_agree,
  wires_agree,
}
import ./end_set { EndSet, widest_row }
import ./notes { Notes, explains }

part proofs/clues

// If cellar end `a` runs to attic end `top`, then `b` can only run to one of `agreeing[a][top][b]`.
pub type Clues {
  pub readonly notes: Notes,
  trips: List<Companies>,
  agreeing: List<List<List<EndSet>>>,
}
  claim @notes.wires < widest_row and @trips.size == @notes.trips.size
  claim every index, trip in @trips { trip.show(@notes.trips[index], @notes.wires) }
  claim @agreeing.size == @notes.wires + 1
  claim every a, by_top in @agreeing { lists_agreeing(by_top, @trips, @notes.wires, a) }

spec fn lists_agreeing(by_top: [List<EndSet>], trips: [Companies], gap: Size, a: Int) -> Bool {
  by_top.size == gap + 1 and every top_a, by_other in by_top {
    by_other.size == gap + 1 and every b, ends in by_other {
      every top_b: Int {
        ends.has(top_b) == can_both_run(trips, gap, a, top_a, b, top_b)
      }
    }
  }
}

spec fn can_both_run(
  trips: [Companies],
  gap: Size,
  a: Int,
  top_a: Int,
  b: Int,
  top_b: Int,
) -> Bool {
  opaque

  a != b
    and top_a != top_b
    and 0 <= top_b <= gap
    and (b == gap or top_b == gap or every trip in trips {
      if a == gap or top_a == gap {
        not (top_a == gap and trip.cellar[b].outnumbers(trip.attic[top_b], a))
          and not (a == gap and trip.attic[top_b].outnumbers(trip.cellar[b], top_a))
      } else {
        (not trip.cellar[a].sure.has(b) or trip.attic[top_a].possible.has(top_b))
          and (not trip.attic[top_a].sure.has(top_b) or trip.cellar[a].possible.has(b))
      }
    })
}

pub spec fn Clues.agree(self, a: Int, top_a: Int, b: Int, top_b: Int) -> Bool {
  claim if result { top_a != top_b }

  gap = @notes.wires
  0 <= a <= gap
    and 0 <= top_a <= gap
    and 0 <= b <= gap
    and 0 <= top_b <= gap
    and @agreeing[a][top_a][b].has(top_b)
}

// The search can't miss runs like these.
pub spec fn Clues.are_met(self, choices: Choices, runs: Runs) -> Bool {
  choices.allow(runs) and every a in 0..runs.to.size {
    every b in 0..runs.to.size {
      if a != b and choices.open.has(a) and choices.open.has(b) {
        @agree(a, runs.to[a], b, runs.to[b])
      }
    }
  }
}

// This is all that it makes sure of, since it compares each two ends just one way round.
pub spec fn Clues.accept(self, choices: Choices, runs: [Int]) -> Bool {
  runs.size == choices.options.size and every a in 0..runs.size {
    if choices.open.has(a) {
      0 <= runs[a] < runs.size and choices.options[a].has(runs[a]) and every b in 0..runs.size {
        if a != b and choices.open.has(b) {
          @agree(a, runs[a], b, runs[b]) or @agree(b, runs[b], a, runs[a])
        }
      }
    }
  }
}

pub spec fn run_of(answer: Wiring, cellar: Int) -> Int {
  gap = answer.count()
  if 0 <= cellar < gap {
    if answer.broken == cellar { gap } else { answer.attic_places[cellar] }
  } else {
    if answer.broken is some(wire) { answer.attic_places[wire] } else { gap }
  }
}

pub spec fn runs_of(answer: Wiring) -> Runs {
  claim result.to.size == answer.count() + 1
  claim every cellar in 0..=answer.count() { result.to[cellar] == run_of(answer, cellar) }

  Runs { to: range_list(0, answer.count() + 1).map(cellar => run_of(answer, cellar)) }
}

pub fn Clues.new(take notes: Notes) -> Clues {
  require notes.wires < widest_row
  claim identical(result.notes, notes)

  gap = notes.wires
  trips = notes.trips.map(trip => Companies(trip, gap))
  agreeing = List.filled_by(gap + 1, cellar => agreeing_with(trips, gap, cellar))
  Clues { notes, trips, agreeing }
}

fn agreeing_with(trips: [Companies], gap: Size, cellar: Int) -> List<List<EndSet>> {
  proved require gap < widest_row and 0 <= cellar <= gap
  proved require every trip in trips { trip.cellar.size == gap and trip.attic.size == gap }
  claim lists_agreeing(result, trips, gap, cellar)

  var by_top = List<List<EndSet>>()
  for attic in 0..gap + 1 {
    invariant by_top.size == attic and every top_a, by_other in by_top {
      by_other.size == gap + 1 and every b, ends in by_other {
        every top_b: Int {
          ends.has(top_b) == can_both_run(trips, gap, cellar, top_a, b, top_b)
        }
      }
    }

    by_top.push(List.filled_by(gap + 1, other => agreeing_ends(trips, gap, cellar, attic, other)))
  }

  by_top
}

fn agreeing_ends(trips: [Companies], gap: Size, cellar: Int, attic: Int, other: Int) -> EndSet {
  proved require gap < widest_row and 0 <= cellar <= gap and 0 <= attic <= gap and 0 <= other <= gap
  proved require every trip in trips { trip.cellar.size == gap and trip.attic.size == gap }
  claim every place: Int {
    result.has(place) == can_both_run(trips, gap, cellar, attic, other, place)
  }

  if other == cellar { return EndSet() }
  var found = EndSet.row(gap + 1).without(attic)
  if other == gap { return found }

  // Once the broken wire is known, each other wire's group has to be the right size.
  if cellar == gap or attic == gap {
    return found.minus(EndSet.matching(gap, place => trips.any(trip => {
      (below, above) = (trip.cellar[other], trip.attic[place])
      (attic == gap and below.outnumbers(above, cellar))
        or (cellar == gap and above.outnumbers(below, attic))
    })))
  }

  // Two sound wires that were surely together on one floor may have been on the other.
  for trip in trips {
    (below, above) = (trip.cellar[cellar], trip.attic[attic])
    if below.sure.has(other) { found = found.within(above.possible.plus(EndSet.only(gap))) }
    if not below.possible.has(other) { found = found.minus(above.sure.without(gap)) }
  }

  found
}

// This goes only by the rule that a broken wire never buzzes.
pub fn can_run(notes: Notes, cellar: Int, attic: Int) -> Bool {
  gap = notes.wires
  if cellar == gap and attic == gap { return not notes.has_break }
  if cellar == gap { return could_be_broken(notes, :attic, attic) }
  attic != gap or could_be_broken(notes, :cellar, cellar)
}

fn could_be_broken(notes: Notes, floor: Floor, place: Int) -> Bool {
  claim result == (notes.has_break and every trip in notes.trips { is_silent(trip, floor, place) })

  notes.has_break
    and notes.trips.all(
      trip => trip.from == floor or trip.heard.all(group => group.size == 1 or not group.has(place))
    )
}

// Every end is open, and each of its options is one that it can run to.
pub spec fn Clues.begin_with(self, choices: Choices) -> Bool {
  choices.options.size == @notes.wires + 1 and every a in 0..choices.options.size {
    choices.open.has(a) and every top in 0..choices.options.size {
      if choices.options[a].has(top) { can_run(@notes, a, top) }
    }
  }
}

pub fn Clues.choices(self) -> Choices {
  claim @begin_with(result)
  claim every answer: Wiring {
    if @notes.fit(answer) { @are_met(result, runs_of(answer)) }
  } by {
    fitting_wires_agree(self, answer)
  }

  ends = @notes.wires + 1
  options =
    List.filled_by(ends, cellar => EndSet.matching(ends, attic => can_run(@notes, cellar, attic)))
  Choices { open: EndSet.row(ends), options }
}

// Returns what's left to choose once this cellar end is taken to run to this attic end.
pub fn Clues.narrowed(self, choices: Choices, cellar: Int, attic: Int) -> Choices {
  require choices.options.size == @notes.wires + 1
  require 0 <= cellar <= @notes.wires and 0 <= attic <= @notes.wires
  claim result.options.size == choices.options.size
  claim every other: Int {
    result.open.has(other) == (choices.open.has(other) and other != cellar)
  }

  claim every other, options in result.options {
    every top in 0..=@notes.wires {
      options.has(top) == (choices.options[other].has(top) and @agree(cellar, attic, other, top))
    }
  }

  claim every runs: Runs {
    if @are_met(choices, runs) and choices.open.has(cellar) and runs.to[cellar] == attic {
      @are_met(result, runs)
    }
  }

  agreeing = @agreeing[cellar][attic]
  Choices {
    open: choices.open.without(cellar),
    options: List.filled_by(agreeing.size, other => choices.options[other].within(agreeing[other])),
  }
}

// Joins up the two halves of any broken wire.
pub fn Clues.answer(self, choices: Choices, runs: [Int]) -> Wiring {
  proved require @begin_with(choices) and @accept(choices, runs)
  claim @notes.fit(result)
  claim every cellar, attic in runs { run_of(result, cellar) == attic }

  gap = @notes.wires
  attic_places = runs[..gap].map(attic => if attic == gap { runs[gap] } else { attic })
  answer =
    Wiring.of(attic_places, broken: runs[..gap].find(gap)) else panic("no two ends run to one")

  prove every a in 0..=gap {
    every b in 0..=gap { a == b or runs[a] != runs[b] }
  }

  prove if runs[gap] != gap { runs[..gap].has(gap) } by {
    if not runs[..gap].has(gap) { pigeonhole_in_range(runs, attic => attic, 0, gap) }
  }

  proof agreeing_wires_fit(self, answer)
  answer
}
