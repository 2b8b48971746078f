// A saved job is only a seed and its moves, so these pin what every seed deals. If one fails,
// players' saved tags would land on other wires: mend the dealing, and leave the answers here
// alone.
import codec
import sha256 { sha256 }
import ./ends { End }

// Returns the attic ends of wires 1, 2, 3 and so on, with the broken one in brackets.
fn dealt(house: House, seed: Seed) -> Text {
  wiring = house.wiring(seed)
  var text = ""
  for wire, place in wiring.attic_places {
    name = End { floor: :attic, place }.name()
    text.add(if wiring.broken == wire { "[{name}]" } else { name })
  }

  text
}

// Returns a digest of all of a house's wirings, in order.
fn fingerprint(house: House) -> Text {
  lines = List.filled_by(wirings_per_house, seed => dealt(house, seed))
  codec.hex(sha256(lines.join("\n"))[..12])
}

test fingerprint {
  :cottage   => "6d16a8235a0ac1d6f4bdc877"
  :townhouse => "2274159341a28af9591edd39"
  :bakery    => "fa7db2461f9e8ddb19cb0563"
  :inn       => "d857d346c57a994aa86bded9"
  :school    => "0cd4d38127e163db9679498a"
  :mill      => "b5258a28d9984b0f1fd12653"
  :manor     => "293779b94d339b5efa473ac4"
}

// These show what has moved, when a digest changes.
test dealt {
  :cottage, 137   => "BFAECD"
  :townhouse, 199 => "COIHBALKGFDENMJ"
  :bakery, 199    => "LNMDJEGACHIKBOF"
  :inn, 199       => "EFLDJBHNGAIMCOK"
  :school, 137    => "AI[J]CFGHOBNLMDKE"
  :mill, 199      => "AKEF[O]CDNHMJLGIB"
  :manor, 199     => "KIOMDENBAGHFJL[C]"
}

// A stricter toolbox would drop solders from saved jobs. A new house needs a digest above, too.
test "each house has the toolbox that its saved moves were made with" {
  limits = House.all.map(house => house.limit)
  expect limits
    == [:unlimited, :unlimited, :clamps(2), :pairs_only, :clamps(2), :clamps(1), :unlimited]
}

// It's proved only that starting over changes the seed, and two seeds can deal the same wires.
test "the answer to one wiring never lights the next" {
  house = each(House.all)
  for seed in 0..wirings_per_house {
    next = (seed + 1) % wirings_per_house
    expect house.wiring(next).attic_places != house.wiring(seed).attic_places
  }
}
