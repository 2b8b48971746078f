fn two_bundles() -> Joints { Joints().soldered([4, 0], 7).soldered([1, 2, 5], 7) }

expect two_bundles().bundles == [[0, 4], [1, 2, 5]]
expect two_bundles().groups(7) == [[0, 4], [1, 2, 5], [3], [6]]

test "soldering to an end of a bundle solders to all of it" {
  expect two_bundles().soldered([3, 4], 7).bundles == [[1, 2, 5], [0, 3, 4]]
  expect two_bundles().soldered([0, 1], 7).bundles == [[0, 1, 2, 4, 5]]
}

test "it takes two real ends to make a bundle" {
  expect Joints().soldered([3, 3, 7, -1], 7) == Joints()
}

test "snipping frees only the chosen ends, and an end that's left alone is loose" {
  expect two_bundles().snipped([2]).bundles == [[0, 4], [1, 5]]
  expect two_bundles().snipped([4, 6]).bundles == [[1, 2, 5]]
}

type Place = Int where 0 <= it < 7

test "every end is always in exactly one group" (steps: List<(Bool, List<Place>)>) {
  var joints = Joints()
  for (is_soldering, picked) in steps {
    chosen = picked.map(place => Int(place))
    joints = if is_soldering { joints.soldered(chosen, 7) } else { joints.snipped(chosen) }
    expect joints.groups(7).flat_map(group => group).sorted() == places(7)
  }
}
