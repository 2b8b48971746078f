import random

fn in_cellar(place: Int) -> End { End { floor: :cellar, place } }
fn in_attic(place: Int) -> End { End { floor: :attic, place } }

// Wires 0 and 1 are joined below, 1 and 2 above, and 2 and 3 below. Wire 4 is loose.
fn zigzag(broken: Int?) -> Circuit {
  Circuit {
    wiring: Wiring.of([3, 0, 4, 1, 2], broken: broken) else panic("it's one to one"),
    cellar: Joints().soldered([0, 1], 5).soldered([2, 3], 5),
    attic: Joints().soldered([0, 4], 5),
  }
}

test "current follows a path that goes up and down the house twice" {
  expect zigzag(none).buzzing(in_cellar(0)) == [0, 1, 2, 3]
  expect zigzag(none).buzzing(in_attic(3)) == [0, 1, 3, 4]
  expect zigzag(none).buzzing(in_attic(2)) == [2]
}

test "a broken wire cuts the path, though the joints at its ends still conduct" {
  expect zigzag(1).buzzing(in_cellar(0)) == [0, 1]
  expect zigzag(1).buzzing(in_attic(3)) == [3]
  expect zigzag(1).buzzing(in_attic(0)) == [0, 1, 4]
}

type Place = Int where 0 <= it < 15

// The model gives all thirty ends a net of their own, and merges two nets for each connection.
test "the buzzer agrees with merging nets" (seed: u16, pairs: List<(Floor, Place, Place)>) {
  var rng = random.new(seed)
  var circuit = Circuit { wiring: Wiring.tangled(edit rng, 15, seed % 2 == 0) }
  var links = List<(Int, Int)>()
  for wire, top in circuit.wiring.attic_places {
    if circuit.wiring.broken != wire { links.push((wire, 15 + top)) }
  }

  for (floor, a, b) in pairs {
    circuit.joints(floor) = circuit.joints(floor).soldered([a, b], 15)
    links.push((15 * Int(floor) + a, 15 * Int(floor) + b))
  }

  var nets = places(30)
  for (a, b) in links {
    nets = nets.map(net => if net == nets[a] { nets[b] } else { net })
  }

  for floor in Floor.all {
    row = nets[15 * Int(floor)..]
    for place in 0..15 {
      expect circuit.buzzing(End { floor, place })
        == places(15).filter(other => row[other] == row[place])
    }
  }
}
