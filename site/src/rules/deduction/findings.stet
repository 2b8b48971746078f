// What a notebook leaves possible.
import ../ends { End, places }
import ./end_set { EndSet }
import ./notes { Notes }
import ./search { Pin, Search }

// `letters` has the attic ends that each cellar end could be.
pub type Findings { letters: List<EndSet>, broken_below: EndSet, broken_above: EndSet }

pub fn Findings.new(notes: Notes) -> Findings {
  var found = Findings {
    letters: List.filled(notes.wires, EndSet()),
    broken_below: EndSet(),
    broken_above: EndSet(),
  }

  var search = Search(notes)
  gap = notes.wires
  for place in 0..gap {
    found.look_for([Pin { cellar: place, attic: gap }], edit search)
    found.look_for([Pin { cellar: gap, attic: place }], edit search)
  }

  for cellar in 0..gap {
    for attic in 0..gap {
      if not found.offers(cellar, attic) { found.look_for([Pin { cellar, attic }], edit search) }
      if not found.offers(cellar, attic) {
        found.look_for([Pin { cellar, attic: gap }, Pin { cellar: gap, attic }], edit search)
      }
    }
  }

  found
}

fn Findings.look_for(edit self, pins: [Pin], edit search: Search) {
  answer = search.find(pins) else return
  for cellar, attic in answer.attic_places {
    @letters[cellar] = @letters[cellar].plus(EndSet.only(attic))
  }

  wire = answer.broken else return
  @broken_below = @broken_below.plus(EndSet.only(wire))
  @broken_above = @broken_above.plus(EndSet.only(answer.attic_places[wire]))
}

pub fn Findings.wires(self) -> Size { @letters.size }

pub fn Findings.offers(self, cellar: Int, attic: Int) -> Bool {
  0 <= cellar < @wires() and @letters[cellar].has(attic)
}

// Returns the places on the other floor where this end's wire could come out.
pub fn Findings.partners(self, end: End) -> List<Int> {
  places(@wires()).filter(far => if end.floor == :cellar {
    @offers(end.place, far)
  } else {
    @offers(far, end.place)
  })
}

pub fn Findings.is_settled(self, end: End) -> Bool { @partners(end).size == 1 }

pub fn Findings.settled(self) -> Int {
  places(@wires()).count(place => @is_settled(End { floor: :cellar, place }))
}

pub fn Findings.could_be_broken(self, end: End) -> Bool {
  if end.floor == :cellar { @broken_below.has(end.place) } else { @broken_above.has(end.place) }
}
