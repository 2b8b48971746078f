import ../rules/houses { wirings_per_house }
import ./auditor { labelings }

// These are worked out by hand, and nobody can be sure of every tag in fewer. One trip can't tell
// apart the wires in a bundle. With two clamps a trip makes three piles, so two trips part only 9
// wires. With one clamp it makes two piles, so three trips part only 8.
table fewest_climbs(house: House) -> Int {
  :cottage or :townhouse or :inn or :manor => 2
  :bakery or :school                       => 3
  :mill                                    => 4
}

test "the electrician lights every wiring of every house, in the fewest climbs that there are" {
  set_time_limit(5m)
  house = each(House.all)
  for seed in 0..wirings_per_house {
    plan = Plan(house, seed)
    expect plan.target == fewest_climbs(house)
    expect plan.moves.count(move => move == :climb) == plan.target
  }
}

test "when she starts to tag, her notebook leaves one labeling, and that's the one she writes" {
  set_time_limit(5m)
  house = each(House.all)
  for seed in 0..wirings_per_house {
    moves = Plan(house, seed).moves
    first_tag = moves.find_where(move => move is :tag(_, _)) else panic("she wrote no tag")
    trips = house.job(seed).after(moves[..first_tag]).trips

    truth = house.wiring(seed).attic_places
    expect labelings(trips, house.wires, house.has_break, 2) == [truth]
    for move in moves {
      if move is :tag(cellar, attic) { expect attic == truth[cellar] }
    }

    // The search does find a second labeling where there is one, as there was a trip earlier.
    expect labelings(trips[..trips.size - 1], house.wires, house.has_break, 2).size == 2
  }
}

test "she does the townhouse by the classic plan" {
  sizes = Plan(:townhouse, 3).moves
    .filter_map(move => if move is :solder(ends) { ends.size } else { none })
  expect sizes == [2, 3, 4, 5, 5, 4, 3, 2]
}
