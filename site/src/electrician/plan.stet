// A house's target comes from here, and nowhere else.
import ../rules/houses { House, Seed }
import ../rules/job { Job, Move }
import ./electrician

// Making `moves` in the house lights it, and takes exactly `target` climbs.
pub type Plan {
  pub readonly house: House,
  pub readonly seed: Seed,
  pub readonly moves: List<Move>,
  pub readonly target: Int,
}
  claim @house.job(@seed).after(@moves).is_lit
  claim @house.job(@seed).after(@moves).climbs() == @target

// The electrician isn't trusted. Her moves are made again, and the climbs are counted from that.
pub fn Plan.new(house: House, seed: Seed) -> Plan {
  claim result.house == house and result.seed == seed

  moves = electrician.carry_out(house, house.job(seed)) catch _ { panic("the electrician gave up") }
  done = house.job(seed).after(moves)
  if not done.is_lit { panic("the electrician's tags were wrong") }
  Plan { house, seed, moves, target: done.climbs() }
}
