// What a notebook leaves possible.
import ../ends { End, places }
import ../joints { is_in_order }
import ../wiring { Wiring }
import ./clues { run_of }
import ./end_set { EndSet }
import ./notes { Notes, is_broken_at, settled_has_one_letter }
import ./search { Pin, Search, has_pins }

// What the answers that have been found have between them. `letters` has each cellar end's attic
// ends.
data Seen { letters: List<EndSet>, broken_below: EndSet, broken_above: EndSet }

fn Seen.has_pair(self, cellar: Int, attic: Int) -> Bool {
  0 <= cellar < @letters.size and @letters[cellar].has(attic)
}

fn Seen.has_break(self, end: End) -> Bool {
  if end.floor == :cellar { @broken_below.has(end.place) } else { @broken_above.has(end.place) }
}

spec fn Seen.is_allowed_by(self, notes: Notes) -> Bool {
  @letters.size == notes.wires
    and every cellar: Int {
      every attic: Int {
        if @has_pair(cellar, attic) { notes.allow_pair(cellar, attic) }
      }
    }
    and every end: End {
      if @has_break(end) { notes.allow_break(end) }
    }
}

spec fn Seen.keeps(self, before: Seen) -> Bool {
  every cellar: Int {
    every attic: Int {
      if before.has_pair(cellar, attic) { @has_pair(cellar, attic) }
    }
  }
    and every end: End {
      if before.has_break(end) { @has_break(end) }
    }
}

pub type Findings { pub readonly notes: Notes, seen: Seen }
  claim @seen.is_allowed_by(@notes)
  claim every cellar: Int {
    every attic: Int {
      if @notes.allow_pair(cellar, attic) { @seen.has_pair(cellar, attic) }
    }
  }
  claim every end: End {
    if @notes.allow_break(end) { @seen.has_break(end) }
  }

pub fn Findings.new(take notes: Notes) -> Findings {
  claim identical(result.notes, notes)

  var search = Search(notes)
  var seen = Seen {
    letters: List.filled(notes.wires, EndSet()),
    broken_below: EndSet(),
    broken_above: EndSet(),
  }

  // The broken ends come first, since ruling one out shortens every later search.
  for place in 0..notes.wires {
    invariant identical(search.clues.notes, notes) and seen.is_allowed_by(notes)
    invariant every end: End {
      if end.place < place and notes.allow_break(end) { seen.has_break(end) }
    }

    seen.look_for_break(End { floor: :cellar, place }, edit search)
    seen.look_for_break(End { floor: :attic, place }, edit search)
  }

  for cellar in 0..notes.wires {
    invariant identical(search.clues.notes, notes) and seen.is_allowed_by(notes)
    invariant every end: End {
      if notes.allow_break(end) { seen.has_break(end) }
    }

    invariant every done in 0..cellar {
      every top: Int {
        if notes.allow_pair(done, top) { seen.has_pair(done, top) }
      }
    }

    spec before = seen
    for attic in 0..notes.wires {
      invariant identical(search.clues.notes, notes)
        and seen.is_allowed_by(notes)
        and seen.keeps(before)
      invariant every top in 0..attic {
        if notes.allow_pair(cellar, top) { seen.has_pair(cellar, top) }
      }

      seen.look_for_pair(cellar, attic, edit search)
    }
  }

  Findings { notes, seen }
}

fn Seen.look_for_break(edit self, end: End, edit search: Search) {
  proved require @is_allowed_by(search.clues.notes) and 0 <= end.place < @letters.size
  claim identical(search.clues, old search.clues)
    and @is_allowed_by(search.clues.notes)
    and @keeps(old self)
  claim if search.clues.notes.allow_break(end) { @has_break(end) }

  gap = @letters.size
  pin = if end.floor == :cellar {
    Pin { cellar: end.place, attic: gap }
  } else {
    Pin { cellar: gap, attic: end.place }
  }

  if search.find([pin]) is some(answer) { @add(answer, search.clues.notes) }
}

// Two ends may be one sound wire, or the broken one.
fn Seen.look_for_pair(edit self, cellar: Int, attic: Int, edit search: Search) {
  proved require @is_allowed_by(search.clues.notes)
    and 0 <= cellar < @letters.size
    and 0 <= attic < @letters.size
  claim identical(search.clues, old search.clues)
    and @is_allowed_by(search.clues.notes)
    and @keeps(old self)
  claim if search.clues.notes.allow_pair(cellar, attic) { @has_pair(cellar, attic) }

  if @has_pair(cellar, attic) { return }
  gap = @letters.size
  sound = [Pin { cellar, attic }]
  broken = [Pin { cellar, attic: gap }, Pin { cellar: gap, attic }]

  answer = search.find(sound) else search.find(broken) else return
  @add(answer, search.clues.notes)
}

fn Seen.add(edit self, answer: Wiring, notes: Notes) {
  proved require @is_allowed_by(notes) and notes.fit(answer)
  claim @is_allowed_by(notes) and @keeps(old self)
  claim every cellar, attic in answer.attic_places { @has_pair(cellar, attic) }
  claim every end: End {
    if is_broken_at(answer, end) { @has_break(end) }
  }

  @letters = List.filled_by(
    notes.wires,
    cellar => @letters[cellar].plus(EndSet.only(answer.attic_places[cellar])),
  )
  wire = answer.broken else return
  @broken_below = @broken_below.plus(EndSet.only(wire))
  @broken_above = @broken_above.plus(EndSet.only(answer.attic_places[wire]))
}

pub fn Findings.wires(self) -> Size { @notes.wires }

pub fn Findings.offers(self, cellar: Int, attic: Int) -> Bool {
  claim result == @notes.allow_pair(cellar, attic)

  @seen.has_pair(cellar, attic)
}

// Returns the places on the other floor where this end's wire could come out.
pub fn Findings.partners(self, end: End) -> List<Int> {
  claim is_in_order(result)
  claim every far: Int {
    result.has(far)
      == if end.floor == :cellar {
        @notes.allow_pair(end.place, far)
      } else {
        @notes.allow_pair(far, end.place)
      }
  }

  places(@wires()).filter(far => if end.floor == :cellar {
    @offers(end.place, far)
  } else {
    @offers(far, end.place)
  })
}

pub fn Findings.is_settled(self, end: End) -> Bool {
  claim if end.floor == :cellar and 0 <= end.place < @wires() { result == @notes.settle(end.place) }
  claim if end.floor == :attic {
    result == every a: Int {
      every b: Int {
        if @notes.allow_pair(a, end.place) and @notes.allow_pair(b, end.place) { a == b }
      }
    }
  }

  choices = @partners(end)
  prove if choices.size > 1 {
    choices.has(choices[0]) and choices.has(choices[1]) and choices[0] != choices[1]
  }

  proof settled_has_one_letter(@notes, end.place)
  choices.size <= 1
}

pub fn Findings.settled(self) -> Int {
  claim result == range_list(0, @wires()).count(cellar => @notes.settle(cellar))
  claim (result == @wires()) == every cellar in 0..@wires() { @notes.settle(cellar) }

  places(@wires()).count(place => @is_settled(End { floor: :cellar, place }))
}

pub fn Findings.could_be_broken(self, end: End) -> Bool {
  claim result == @notes.allow_break(end)

  @seen.has_break(end)
}
