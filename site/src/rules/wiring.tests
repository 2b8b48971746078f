import random

expect Wiring.of([2, 0, 1], broken: 2) is not none
expect Wiring.of([2, 0, 0]) is none
expect Wiring.of([1, 2, 3]) is none
expect Wiring.of([2, 0, 1], broken: 3) is none

test "a wire may come out anywhere, and any wire may be the broken one" {
  var rng = random.new(1), routes = Set<(Int, Int)>(), breaks = Set<Int?>()
  for _ in 0..300 {
    wiring = Wiring.tangled(edit rng, 15, true)
    expect wiring.attic_places.sorted() == places(15)
    for wire, place in wiring.attic_places { routes.add((wire, place)) }
    breaks.add(wiring.broken)
  }

  expect routes.size == 15 * 15
  expect breaks.size == 15
}
