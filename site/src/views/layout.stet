// The house is a stack of drawings that are all one row wide, so that their wires line up. The
// stairs are down the left side, and are squeezed on a phone.
import ../rules/ends { places }
import ../rules/joints { Group }

pub const stairs_width = 110.0
pub const row_width = 880.0

// This is the room that the ends have to bend in.
pub const slack = 100.0
const knot_spacing = 105.0

pub data Point { x: F64, y: F64 }

// Returns how far along its row an end is, in a row of `count`.
pub fn end_x(place: Int, count: Size) -> F64 { (F64(place) + 0.5) * row_width / F64(count) }

// Returns where each bundle's knot hangs, with y measured away from the row. A knot is as near the
// middle of its ends as it can be without covering another, and a wider bundle hangs further out.
pub fn knots(bundles: [Group], count: Size) -> List<Point> {
  var points = bundles.map(bundle => {
    span = end_x(bundle[bundle.size - 1], count) - end_x(bundle[0], count)
    Point {
      x: bundle.sum(place => end_x(place, count)) / F64(bundle.size),
      y: 38.0 + 44.0 * (span / row_width).sqrt(),
    }
  })

  var least = 0.0
  for rank, index in places(points.size).sorted_by(i => points[i].x) {
    most = row_width - knot_spacing * (F64(points.size - rank) - 0.5)
    points[index].x = min(max(points[index].x, least), most)
    least = points[index].x + knot_spacing
  }

  points
}

expect knots([[0, 1], [2, 3]], 4).map(knot => knot.x) == [220.0, 660.0]
expect knots([[0, 3], [1, 2]], 4).map(knot => knot.x) == [440.0, 545.0]
expect end_x(0, 4) == 110.0 and end_x(3, 4) == 770.0
