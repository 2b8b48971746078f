// The search for an answer that fits.
import ../wiring { Wiring }
import ./choices { Choices }
import ./clues { Break, Clues }
import ./end_set { EndSet }
import ./guesses { Guesser }
import ./notes { Notes }

// Many searches of one notebook come to the same dead ends, so those are remembered.
pub type Search { pub readonly clues: Clues, guesser: Guesser, dead_ends: Set<Choices> }

pub fn Search.new(notes: Notes) -> Search {
  Search { clues: Clues(notes), guesser: Guesser(notes), dead_ends: Set() }
}

pub fn Search.answer(edit self, broken: Break, choices: Choices) -> Wiring? {
  var attic_places = try @complete(choices)
  wire = broken.cellar.first()
  if wire is some(cellar) and broken.attic.first() is some(attic) { attic_places[cellar] = attic }
  answer = Wiring.of(attic_places, broken: wire) else panic("no two ends agree on one option")
  answer
}

// Returns an attic place for each open end, such that they all agree.
fn Search.complete(edit self, choices: Choices) -> List<Int>? {
  if choices.open.is_empty() { return List.filled(choices.options.size, 0) }
  if choices.is_crowded() or @dead_ends.has(choices) { return none }

  var left = choices
  loop {
    (cellar, attic) = @guesser.next(left)
    if @complete(@clues.narrowed(left, cellar, attic)) is some(rest) {
      var found = rest
      found[cellar] = attic
      return found
    }

    left.options[cellar] = left.options[cellar].minus(EndSet.only(attic))
    if left.is_crowded() { break }
  }

  @dead_ends.add(choices)
  none
}
