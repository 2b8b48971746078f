// The houses on the street, from the easiest to the hardest.
import json { Json }
import random
import ./job { Job }
import ./joints { Limit }
import ./wiring { Wiring }

pub table House | title: Str  | wires: Size | limit: Limit | has_break: Bool {
  cottage       | "Cottage"   | 6           | :unlimited   | false
  townhouse     | "Townhouse" | 15          | :unlimited   | false
  bakery        | "Bakery"    | 15          | :clamps(2)   | false
  inn           | "Inn"       | 15          | :pairs_only  | false
  school        | "School"    | 15          | :clamps(2)   | true
  mill          | "Mill"      | 15          | :clamps(1)   | true
  manor         | "Manor"     | 15          | :unlimited   | true
}

pub House is Json

// Each house has few enough wirings that a test can have the electrician do every one.
pub const wirings_per_house = 200

pub type Seed = Int where 0 <= it < wirings_per_house

// The same seed always gives a house the same wiring, which saved jobs rely on. It depends on the
// house's row in the table, so a new house has to go at the end.
pub fn House.wiring(self, seed: Seed) -> Wiring {
  claim result.count() == @wires and (result.broken is not none) == @has_break

  var rng = random.stream(seed, Int(self))
  Wiring.tangled(edit rng, @wires, @has_break)
}

pub fn House.job(self, seed: Seed) -> Job {
  claim result.climbs() == 0 and not result.is_lit and result.limit == @limit
  claim result.is_untouched()

  Job(@wiring(seed), @limit)
}

pub fn House.next(self) -> House? { House.all.get(Int(self) + 1) }

expect House.inn.wiring(7) == House.inn.wiring(7)
expect House.inn.wiring(7) != House.inn.wiring(8)
expect House.inn.wiring(7) != House.bakery.wiring(7)
expect House.cottage.next() == House.townhouse and House.manor.next() is none
