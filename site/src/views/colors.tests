import ../rules/ends { places }

test "however fifteen ends are bundled, each bundle has its own color, which gives no match away" {
  var bundles = List<Group>(), used = 0, largest = 15
  while used < 15 {
    largest = each(1..=min(largest, 15 - used))
    if largest == 1 { break }
    bundles.push(places(largest).map(place => used + place))
    used += largest
  }

  found = of_bundles(bundles)
  expect Set.of(found.map(color => "{color}")).size == bundles.size
  for index, bundle in bundles {
    if bundles.count(other => other.size == bundle.size) == 1 {
      expect found[index] == of_size(bundle.size)
    } else {
      for size in 1..=15 { expect found[index] != of_size(size) }
    }
  }
}
