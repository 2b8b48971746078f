import ./houses { House }

// The wires are 1–E, 2–C, 3–B, 4–A, 5–F and 6–D.
fn slip_at(moves: [Move]) -> Size? { History(House.cottage.job(0), moves).slip_at }

test "a solder, a snip, a tag or its removal can be undone, on either floor" {
  expect slip_at([]) is none
  slips: List<Move> = [:solder([1, 2]), :snip([0]), :tag(0, 1), :tag(1, 0), :untag(0)]
  slip = each(slips)
  expect slip_at([:solder([0, 1]), :tag(0, 0), slip]) == 2
  expect slip_at([:climb, :solder([0, 1]), :tag(0, 0), slip]) == 3
}

test "a move that changed nothing is passed over" {
  // The first buzz has been noted already, and the second meets a joint on this floor.
  idle: List<Move> = [
    :buzz(5), :buzz(0), :solder([1, 0]), :solder([4]), :snip([4, 5]), :tag(0, 0), :untag(3),
    :switch_on, :tag(0, 6),
  ]
  moves: List<Move> = [:climb, :buzz(5), :tag(0, 0), :tag(1, 1), :solder([0, 1]), :solder([2, 3])]
  expect slip_at(moves + [each(idle), each(idle)]) == 5
  expect slip_at([:buzz(0), :snip([0, 1]), :untag(0)]) is none
}

test "nothing is undone past a climb or a note" {
  expect slip_at([:solder([0, 1]), :climb]) is none
  expect slip_at([:tag(0, 0), :climb, :climb]) is none
  expect slip_at([:climb, :solder([0, 1]), :buzz(2)]) is none
  expect slip_at([:climb, :tag(0, 0), :buzz(2), :buzz(2)]) is none
}

test "nothing is undone past a fuse, or in a lit house" {
  letters = each([0, 1, 2, 3, 4, 5], [4, 2, 1, 0, 5, 3])
  tags = List.filled_by(6, cellar => Move.tag(cellar, letters[cellar]))
  expect slip_at(tags) == 5
  expect slip_at(tags + [Move.switch_on]) is none
  expect slip_at(tags + [Move.switch_on, Move.switch_on]) is none
}
