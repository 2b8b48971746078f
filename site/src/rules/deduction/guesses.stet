// Which pair the search tries next. This decides how long it takes, but never what it finds.
import ../ends { End, Floor }
import ./choices { Choices }
import ./end_set { EndSet }
import ./notes { Notes }

data Heard { floor: Floor, ends: EndSet }

pub type Guesser { groups: List<Heard> }

pub fn Guesser.new(notes: Notes) -> Guesser {
  var groups = Set<Heard>()
  for trip in notes.trips {
    for group in trip.heard {
      ends = EndSet.matching(notes.wires, place => group.has(place))
      if group.size > 1 { groups.add(Heard { floor: trip.from.other(), ends }) }
    }
  }

  Guesser { groups: groups.keys() }
}

// Returns an open cellar end and one of its options. Only a heard group that has no end placed yet
// can still lead to a dead end, so this starts from an end that's in many of those and has few
// options.
pub fn Guesser.next(self, choices: Choices) -> (Int, Int) {
  wires = choices.options.size
  var free = EndSet()
  for options in choices.options { free = free.plus(options) }

  var best = End { floor: :cellar, place: choices.open.first() else panic("an end is open") }
  var best_weight = 0, best_count = 1
  for floor in Floor.all {
    open = if floor == :cellar { choices.open } else { free }
    var weights = List.filled(wires, 0)
    for group in @groups {
      if group.floor != floor or not group.ends.minus(open).is_empty() { continue }
      for place in 0..wires {
        if group.ends.has(place) { weights[place] += 1 }
      }
    }

    for place, weight in weights {
      if not open.has(place) { continue }
      end = End { floor, place }
      count = partners(choices, end).size()
      if count == 1 { return pair(choices, end) }
      if weight * best_count > best_weight * count {
        (best, best_weight, best_count) = (end, weight, count)
      }
    }
  }

  pair(choices, best)
}

fn partners(choices: Choices, end: End) -> EndSet {
  if end.floor == :cellar { return choices.options[end.place] }
  EndSet.matching(choices.options.size, cellar => choices.options[cellar].has(end.place))
}

fn pair(choices: Choices, end: End) -> (Int, Int) {
  partner = partners(choices, end).first() else panic("an end with no option is a crowd")
  if end.floor == :cellar { (end.place, partner) } else { (partner, end.place) }
}
