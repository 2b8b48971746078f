// Which pair the search tries next. This decides how long it takes, but never what it finds.
import ../ends { End, Floor }
import ./choices { Choices }
import ./end_set { EndSet }
import ./notes { Notes }

// The ends that one buzz ties together, or the gap if it may have been the broken wire's doing.
data Heard { floor: Floor, ends: EndSet }

// `setbacks` counts the dead ends that each end has led to, floor by floor.
pub type Guesser { groups: List<Heard>, setbacks: List<List<Int>> }

pub fn Guesser.new(notes: Notes) -> Guesser {
  var groups = Set<Heard>()
  for trip in notes.trips {
    for group in trip.heard {
      ends = EndSet.matching(notes.wires, place => group.has(place))
      groups.add(Heard { floor: trip.from.other(), ends })
      groups.add(Heard { floor: trip.from, ends: EndSet.only(notes.wires) })
    }
  }

  Guesser { groups: groups.keys(), setbacks: List.filled(2, List.filled(notes.wires + 1, 0)) }
}

pub fn Guesser.blame(edit self, end: End) { @setbacks[Int(end.floor)][end.place] += 1 }

// Returns the open end to place next. Only a heard group that has no end placed yet can still lead
// to a dead end, so this favors an end that's in many of those, has often failed and has few
// options.
pub fn Guesser.next(self, choices: Choices) -> End {
  var free = EndSet()
  for options in choices.options { free = free.plus(options) }

  var best = End { floor: :cellar, place: choices.open.first() else panic("an end is open") }
  var best_weight = 0, best_count = 1
  for floor in Floor.all {
    open = if floor == :cellar { choices.open } else { free }
    var weights = List.filled(choices.options.size, 0)
    for group in @groups {
      if group.floor != floor or not group.ends.minus(open).is_empty() { continue }
      for place in 0..weights.size {
        if group.ends.has(place) { weights[place] += 1 }
      }
    }

    for place, groups in weights {
      if not open.has(place) { continue }
      end = End { floor, place }
      (weight, count) = (groups * (1 + @setbacks[Int(floor)][place]), partners(choices, end).size())
      if count == 1 { return end }
      if weight * best_count > best_weight * count {
        (best, best_weight, best_count) = (end, weight, count)
      }
    }
  }

  best
}

fn partners(choices: Choices, end: End) -> EndSet {
  if end.floor == :cellar { return choices.options[end.place] }
  EndSet.matching(choices.options.size, cellar => choices.options[cellar].has(end.place))
}

// Returns the cellar and attic places of a pair that's still open to this end.
pub fn pair(choices: Choices, end: End) -> (Int, Int) {
  claim choices.open.has(result.0) and choices.options[result.0].has(result.1)

  partner = partners(choices, end).first() else panic("an end with no option is a crowd")
  (cellar, attic) = if end.floor == :cellar { (end.place, partner) } else { (partner, end.place) }
  if not choices.open.has(cellar) { panic("only an open end has options") }
  (cellar, attic)
}
