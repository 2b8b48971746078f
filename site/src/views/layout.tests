import random
import ../rules/joints { Joints }

fn hangs_between(knot: Point, bundle: Group, count: Size) -> Bool {
  end_x(bundle[0], count) < knot.x < end_x(bundle[bundle.size - 1], count)
}

fn least_gap(points: [Point]) -> F64 {
  xs = points.map(point => point.x).sorted()
  var least = row_width
  for index in 1..xs.size { least = min(least, xs[index] - xs[index - 1]) }
  least
}

test "in a crowded attic, the knot of J and K hangs between them" {
  // These are G, M; F, I, L; A, H; C, O; J, K; and B, D, N.
  bundles: List<Group> = [[6, 12], [5, 8, 11], [0, 7], [2, 14], [9, 10], [1, 3, 13]]
  for index, knot in knots(bundles, 15) { expect hangs_between(knot, bundles[index], 15) }
  expect knots(bundles, 15)[4].x == (end_x(9, 15) + end_x(10, 15)) / 2.0
}

test "however a floor is bundled, and whatever is picked, knots hang apart and between their ends" {
  (count, largest) = (each(6, 15), each(2, 3, 6))
  var rng = random.new(largest)
  for _ in 0..500 {
    var ends = places(count), joints = Joints()
    for _ in 0..rng.below(20) { ends.swap(rng.below(count), rng.below(count)) }
    while not ends.is_empty() {
      size = min(ends.size, 2 + rng.below(largest - 1))
      joints = joints.soldered(ends[..size], count)
      ends.remove_range(0, size)
    }

    picked = [rng.below(count), rng.below(count)]
    waiting = joints.soldered(picked, count).bundles.last() else panic("there's a bundle")
    for (bundles, gap) in [(joints.bundles, 104.9), (joints.bundles + [waiting], 49.9)] {
      points = knots(bundles, count)
      expect least_gap(points) > gap
      for index, knot in points { expect hangs_between(knot, bundles[index], count) }
    }
  }
}
