// The saved game, and the job that's in hand.
import storage
import ../electrician/plan { Plan }
import ../rules/houses { House, Seed, wirings_per_house }
import ../rules/job { Move }
import ../rules/progress { Progress, Snapshot }

var first_seed: Seed = Random.below(wirings_per_house)

live saved = storage.slot("cellar-to-attic", Progress(@first_seed))

pub live house = @saved.value.house
pub live seed = @saved.value.attempt().seed
pub live bests = @saved.value.bests
pub live snapshot = @saved.value.snapshot()
pub live job = @saved.value.job()
pub live plan = Plan(@house, @seed)

pub fn visit(chosen: House) { @saved.change(it => it.house = chosen) }

pub fn make(move: Move) {
  seen = copy @snapshot
  target = @plan.target
  @saved.change(it => it.make(seen, move, target))
}

pub fn rewire(take seen: Snapshot) { @saved.change(it => it.rewire(seen)) }
