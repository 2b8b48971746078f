// The house is a stack of drawings that are all one row wide, so that their wires line up. The
// stairs are down the left side, and are squeezed on a phone.
import ../rules/ends { places }
import ../rules/joints { Group }
import ../rules/trips { Trip }

pub const stairs_width = 110.0
pub const row_width = 880.0

// This is the room that the ends have to bend in.
pub const slack = 100.0

// A floor's bundles can always be `roomy_spacing` apart. The knot that's waiting to be soldered
// shares their ends, so it may need `tight_spacing`, which is a knot's width on a phone.
const roomy_spacing = 105.0
const tight_spacing = 50.0

// A knot stays this far inside its outermost ends.
const inset = 4.0

// Older trips are only in the notebook, so that the house stays on the screen.
const trips_shown = 5

// Returns how many of the earliest trips have no marks on the house.
pub fn left_off(trips: [Trip]) -> Size { max(0, trips.size - trips_shown) }

pub data Point { x: F64, y: F64 }

// Returns how far along its row an end is, in a row of `count`.
pub fn end_x(place: Int, count: Size) -> F64 { (F64(place) + 0.5) * row_width / F64(count) }

// A knot may hang anywhere from `left` to `right`.
data Reach { left: F64, right: F64 }

// Returns where each bundle's knot hangs, with y measured away from the row. A knot is between its
// outermost ends, as near their middle as it can be without covering another. A wider bundle hangs
// further out, and gives way to a narrower one.
pub fn knots(bundles: [Group], count: Size) -> List<Point> {
  var points = List<Point>(), reaches = List<Reach>()
  for bundle in bundles {
    (first, last) = (end_x(bundle[0], count), end_x(bundle[bundle.size - 1], count))
    reaches.push(Reach { left: first + inset, right: last - inset })
    points.push(Point {
      x: bundle.sum(place => end_x(place, count)) / F64(bundle.size),
      y: 38.0 + 44.0 * ((last - first) / row_width).sqrt(),
    })
  }

  by_middle = places(points.size).sorted_by(index => points[index].x)
  roomy = line_up(by_middle, reaches, roomy_spacing, 0.0)
  spacing = if roomy is none { tight_spacing } else { roomy_spacing }
  order =
    roomy else line_up(by_middle, reaches, spacing, 0.0) else panic("each knot has its own end")
  for rank in places(order.size).sorted_by(at => points[order[at]].y) {
    var least = 0.0, most = row_width
    for other, index in order {
      gap = spacing * F64(rank - other)
      if other <= rank { least = max(least, reaches[index].left + gap) }
      if other >= rank { most = min(most, reaches[index].right + gap) }
    }

    x = min(max(points[order[rank]].x, least), most)
    points[order[rank]].x = x
    reaches[order[rank]] = Reach { left: x, right: x }
  }

  points
}

// Returns an order in which these knots all fit from `least` on, keeping to theirs where it can.
fn line_up(indexes: [Int], reaches: [Reach], spacing: F64, least: F64) -> List<Int>? {
  if indexes.is_empty() { return List<Int>() }
  if indexes.any(index => reaches[index].right < least) { return none }
  for first in indexes {
    others = indexes.filter(index => index != first)
    if line_up(others, reaches, spacing, max(least, reaches[first].left) + spacing) is some(rest) {
      return [first] + rest
    }
  }

  none
}

expect knots([[0, 1], [2, 3]], 4).map(knot => knot.x) == [220.0, 660.0]
expect knots([[0, 3], [1, 2]], 4).map(knot => knot.x) == [335.0, 440.0]
expect end_x(0, 4) == 110.0 and end_x(3, 4) == 770.0
