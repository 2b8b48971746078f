// The search for an answer that fits.
import ../wiring { Wiring }
import ./choices { Choices, Runs }
import ./clues { Clues, run_of, runs_of }
import ./end_set { EndSet }
import ./guesses { Guesser }
import ./notes { Notes }

// This asks that a cellar end run to an attic end, either of which may be the gap.
pub data Pin { cellar: Int, attic: Int }

pub spec fn has_pins(answer: Wiring, pins: [Pin]) -> Bool {
  every pin in pins { run_of(answer, pin.cellar) == pin.attic }
}

// Many searches of one notebook come to the same dead ends, so those are remembered.
pub type Search {
  pub readonly clues: Clues,
  guesser: Guesser,
  start: Choices,
  dead_ends: Set<Choices>,
}
  claim @clues.begin_with(@start)
  // Nothing that's been learned rules out an answer that fits.
  claim every answer: Wiring {
    if @clues.notes.fit(answer) { @clues.are_met(@start, runs_of(answer)) }
  }
  claim every choices in @dead_ends { is_hopeless(@clues, choices) }

spec fn is_hopeless(clues: Clues, choices: Choices) -> Bool {
  every runs: Runs { not clues.are_met(choices, runs) }
}

pub fn Search.new(notes: Notes) -> Search {
  claim identical(result.clues.notes, notes)

  clues = Clues(notes)
  var start = clues.choices()
  for cellar in 0..notes.wires + 1 {
    invariant clues.begin_with(start)
    invariant every answer: Wiring {
      if notes.fit(answer) { clues.are_met(start, runs_of(answer)) }
    }

    hopeless =
      EndSet.matching(notes.wires + 1, attic => clues.narrowed(start, cellar, attic).is_crowded())
    start.options[cellar] = start.options[cellar].minus(hopeless)
  }

  Search { clues, guesser: Guesser(notes), start, dead_ends: Set() }
}

pub fn Search.find(edit self, pins: [Pin]) -> Wiring? {
  claim identical(@clues, old @clues)
  claim if result is some(answer) {
    @clues.notes.fit(answer) and has_pins(answer, pins)
  } else {
    every answer: Wiring { not (@clues.notes.fit(answer) and has_pins(answer, pins)) }
  }

  var choices = copy @start
  for done, pin in pins {
    invariant every answer: Wiring {
      if @clues.notes.fit(answer) and has_pins(answer, pins) {
        @clues.are_met(choices, runs_of(answer))
      }
    }

    invariant every earlier in pins[..done] {
      0 <= earlier.cellar < choices.options.size and every attic: Int {
        if choices.options[earlier.cellar].has(attic) { attic == earlier.attic }
      }
    }

    choices.options[pin.cellar] = choices.options[pin.cellar].within(EndSet.only(pin.attic))
  }

  if @complete(choices) is some(runs) { return @clues.answer(choices, runs) }
  if pins is [pin] {
    @start.options[pin.cellar] = @start.options[pin.cellar].without(pin.attic)
  }

  none
}

// Returns an attic place for each open end, such that they all agree.
fn Search.complete(edit self, choices: Choices) -> List<Int>? {
  claim identical(@clues, old @clues) and identical(@start, old @start)
  claim if result is some(runs) {
    @clues.accept(choices, runs)
  } else {
    is_hopeless(@clues, choices)
  }

  if choices.open.is_empty() { return List.filled(choices.options.size, 0) }
  if choices.is_crowded() or @dead_ends.has(choices) { return none }

  var left = choices
  loop {
    invariant every cellar, options in left.options {
      every attic: Int {
        if options.has(attic) { choices.options[cellar].has(attic) }
      }
    }

    invariant every runs: Runs {
      if @clues.are_met(choices, runs) { @clues.are_met(left, runs) }
    }

    end = @guesser.next(left)
    (cellar, attic) = guesses.pair(left, end)
    if @complete(@clues.narrowed(left, cellar, attic)) is some(rest) {
      var found = rest
      found[cellar] = attic
      return found
    }

    left.options[cellar] = left.options[cellar].without(attic)
    if left.is_crowded() {
      @guesser.blame(end)
      break
    }
  }

  @dead_ends.add(choices)
  none
}
