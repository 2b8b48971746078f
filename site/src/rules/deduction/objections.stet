// What the notes have against the player's tags.
import ../tags { Tags }
import ../trips { Trip }
import ../wiring { Wiring }
import ./findings { Findings }
import ./notes { Notes, explains }
import ./search { Pin, Search, has_pins }

// `trip` is the index of the earliest trip that rules the tag out by itself, if any does.
pub type Objection = ruled_out(cellar: Int, attic: Int, trip: Int?) | not_together

pub spec fn has_tags(answer: Wiring, tags: Tags) -> Bool {
  every cellar in 0..answer.count() {
    if tags.pairs.get(cellar) is some(attic) { answer.attic_places[cellar] == attic }
  }
}

pub spec fn is_ruled_out(notes: Notes, tags: Tags, cellar: Int) -> Bool {
  tags.pairs.get(cellar) is some(attic) and not notes.allow_pair(cellar, attic)
}

// No answer for this house that has the pair would have given what was heard on this one trip.
pub spec fn rules_out(notes: Notes, trip: Trip, cellar: Int, attic: Int) -> Bool {
  every answer: Wiring {
    if answer.count() == notes.wires
        and (answer.broken is not none) == notes.has_break
        and explains(answer, trip) {
      answer.attic_places.get(cellar) != attic
    }
  }
}

pub spec fn is_to_blame(notes: Notes, blamed: Int?, cellar: Int, attic: Int) -> Bool {
  every index, trip in notes.trips {
    if index <= (blamed else index) { rules_out(notes, trip, cellar, attic) == (blamed == index) }
  }
    and 0 <= (blamed else 0)
    and (blamed else -1) < notes.trips.size
}

pub fn objection(found: Findings, tags: Tags) -> Objection? {
  // Nobody is warned off tags that could all be right, and nobody else goes unwarned.
  claim (result is none)
    == any answer: Wiring { found.notes.fit(answer) and has_tags(answer, tags) }
  claim if result is some(:ruled_out(cellar, attic, trip)) {
    tags.pairs.get(cellar) == attic
      and is_ruled_out(found.notes, tags, cellar)
      and every lower in 0..cellar { not is_ruled_out(found.notes, tags, lower) }
      and is_to_blame(found.notes, trip, cellar, attic)
  } else {
    every cellar in 0..found.wires() { not is_ruled_out(found.notes, tags, cellar) }
  }

  for cellar in 0..found.wires() {
    if tags.pairs.get(cellar) is some(attic) and not found.offers(cellar, attic) {
      return :ruled_out(cellar, attic, blamed_trip(found.notes, cellar, attic))
    }
  }

  if can_all_be_right(found.notes, tags) { none } else { :not_together }
}

fn blamed_trip(notes: Notes, cellar: Int, attic: Int) -> Int? {
  proved require 0 <= cellar < notes.wires
  claim is_to_blame(notes, result, cellar, attic)

  var tag = Tags()
  tag.write(cellar, attic)

  for index, trip in notes.trips {
    invariant every earlier in 0..index {
      not rules_out(notes, notes.trips[earlier], cellar, attic)
    }

    if not can_all_be_right(Notes(notes.wires, notes.has_break, [trip]), tag) { return index }
  }

  none
}

// This tries each wire as the broken one, and lastly none.
fn can_all_be_right(notes: Notes, tags: Tags) -> Bool {
  claim result == any answer: Wiring { notes.fit(answer) and has_tags(answer, tags) }

  var search = Search(notes)
  for broken in 0..notes.wires + 1 {
    invariant every answer: Wiring {
      if notes.fit(answer) and has_tags(answer, tags) { (answer.broken else notes.wires) >= broken }
    }

    if search.find(pins_for(tags, broken, notes.wires)) is not none { return true }
  }

  false
}

fn pins_for(tags: Tags, broken: Int, gap: Size) -> List<Pin> {
  proved require 0 <= broken <= gap
  claim every answer: Wiring {
    if answer.count() == gap {
      has_pins(answer, result) == (has_tags(answer, tags) and (answer.broken else gap) == broken)
    }
  }

  var pins: List<Pin> = [Pin { cellar: broken, attic: gap }]
  for cellar in 0..gap {
    invariant every answer: Wiring {
      if answer.count() == gap {
        has_pins(answer, pins)
          == ((answer.broken else gap) == broken and every done in 0..cellar {
            if tags.pairs.get(done) is some(top) { answer.attic_places[done] == top }
          })
      }
    }

    attic = tags.pairs.get(cellar) else continue
    pins.push(Pin { cellar: if cellar == broken { gap } else { cellar }, attic })
  }

  pins
}
