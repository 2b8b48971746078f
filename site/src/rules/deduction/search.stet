// The search for an answer that fits.
import ../wiring { Wiring }
import ./choices { Choices }
import ./clues { Clues }
import ./end_set { EndSet }
import ./guesses { Guesser }
import ./notes { Notes }

// This asks that a cellar end run to an attic end, either of which may be the gap.
pub data Pin { cellar: Int, attic: Int }

// Many searches of one notebook come to the same dead ends, so those are remembered.
pub type Search { clues: Clues, guesser: Guesser, start: Choices, dead_ends: Set<Choices> }

pub fn Search.new(notes: Notes) -> Search {
  clues = Clues(notes)
  var start = clues.choices()
  for cellar in 0..=notes.wires {
    for attic in 0..=notes.wires {
      if clues.narrowed(start, cellar, attic).is_crowded() {
        start.options[cellar] = start.options[cellar].without(attic)
      }
    }
  }

  Search { clues, guesser: Guesser(notes), start, dead_ends: Set() }
}

pub fn Search.find(edit self, pins: [Pin]) -> Wiring? {
  var choices = copy @start
  for pin in pins {
    choices.options[pin.cellar] = choices.options[pin.cellar].within(EndSet.only(pin.attic))
  }

  runs = @complete(choices) else {
    if pins is [pin] {
      @start.options[pin.cellar] = @start.options[pin.cellar].without(pin.attic)
    }

    return none
  }

  gap = @clues.notes.wires
  attic_places = runs[..gap].map(attic => if attic == gap { runs[gap] } else { attic })
  answer =
    Wiring.of(attic_places, broken: runs[..gap].find(gap)) else panic("no two ends run to one")
  answer
}

// Returns an attic place for each open end, such that they all agree.
fn Search.complete(edit self, choices: Choices) -> List<Int>? {
  if choices.open.is_empty() { return List.filled(choices.options.size, 0) }
  if choices.is_crowded() or @dead_ends.has(choices) { return none }

  var left = choices
  loop {
    end = @guesser.next(left)
    (cellar, attic) = guesses.pair(left, end)
    if @complete(@clues.narrowed(left, cellar, attic)) is some(rest) {
      var found = rest
      found[cellar] = attic
      return found
    }

    left.options[cellar] = left.options[cellar].without(attic)
    if left.is_crowded() {
      @guesser.blame(end)
      break
    }
  }

  @dead_ends.add(choices)
  none
}
