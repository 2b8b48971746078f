// Marks of the same size have the same color on both floors, since size is what can be matched.
import ../rules/joints { Group }
import ../rules/ties { has_lookalike }

pub table of_size(size: Size) -> Literal {
  1    => "#aab0c4"
  2    => "#ff9d8a"
  3    => "#7cc7ff"
  4    => "#b5e37a"
  5    => "#d9a8ff"
  6    => "#ffd966"
  7    => "#6fe0d2"
  8    => "#ff9fd0"
  else => "#f2e9dc"
}

// These tell apart the wires of bundles that share a size. Each is nearest to one size's color.
table Sleeve | color: Literal | resembles: Size {
  violet     | "#a06bff"      | 5
  gold       | "#ffcc1a"      | 6
  red        | "#f5483b"      | 2
  green      | "#62d130"      | 4
  pink       | "#ff70c4"      | 8
  teal       | "#17c3cf"      | 7
  blue       | "#3d82ff"      | 3
  tan        | "#b98a58"      | 9
}

// Returns the color of each bundle's wires, which is its size's unless another shares that size.
// No mark has a sleeve's color, and a sleeve isn't used if it resembles a size that may be heard.
pub fn of_bundles(bundles: [Group]) -> List<Literal> {
  // A bundle with a broken wire is heard one short.
  var spare =
    Sleeve.all.filter(sleeve => not bundles.any(bundle => 0 <= bundle.size - sleeve.resembles <= 1))
  var found = List<Literal>()
  for bundle in bundles {
    found.push(
      if has_lookalike(bundle, bundles) { spare.remove(0).color } else { of_size(bundle.size) }
    )
  }

  found
}
