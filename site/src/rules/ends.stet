// The two floors, and the wire ends that stick out on each.

pub type Floor = cellar | attic

pub table Floor.other(self) -> Floor {
  :cellar => :attic
  :attic  => :cellar
}

// An end's place is its position in its floor's row, counting from 0 at the left.
pub data End { floor: Floor, place: Int }

// Cellar ends have numbers and attic ends have letters, so that a name also tells the floor.
pub fn End.name(self) -> Text {
  match @floor {
    :cellar => "{@place + 1}"
    :attic => "{Char('A' + u8(@place))}"
  }
}

// Returns the names of some ends as a list in a sentence, such as "A, C and F".
pub fn names(floor: Floor, group: [Int], conjunction: Str = "and") -> Text {
  var words = group.map(place => End { floor, place }.name())
  last = words.pop() else return ""
  if words.is_empty() { last } else { "{words.join(", ")} {conjunction} {last}" }
}

// Returns a name such as "1–C".
pub fn tag_name(cellar: Int, attic: Int) -> Text {
  "{names(:cellar, [cellar])}–{names(:attic, [attic])}"
}

// Returns the places in a row of `count` ends.
pub fn places(count: Size) -> List<Int> {
  claim result.size == count
  claim every place in 0..count { result[place] == place }

  List.filled_by(count, place => place)
}

expect End { floor: :cellar, place: 14 }.name() == "15"
expect End { floor: :attic, place: 14 }.name() == "O"
expect names(:attic, [0, 2, 5]) == "A, C and F" and names(:cellar, [0]) == "1"
