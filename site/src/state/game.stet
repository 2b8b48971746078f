// The saved game, and the job that's in hand.
import storage
import widgets/toasts
import ../electrician/plan { Plan }
import ../rules/houses { House, Seed, wirings_per_house }
import ../rules/job { Move }
import ../rules/progress { Outdated, Progress, Snapshot }

var first_seed: Seed = Random.below(wirings_per_house)

live saved = storage.slot("cellar-to-attic", Progress(@first_seed))

pub live house = @saved.value.house
pub live seed = @saved.value.attempt().seed
pub live bests = @saved.value.bests
pub live snapshot = @saved.value.snapshot()
pub live job = @saved.value.job()
pub live plan = Plan(@house, @seed)

pub fn visit(chosen: House) { @saved.change(it => it.house = chosen) }

// This and `rewire` do nothing, and return false, if another tab has changed the job first.
pub fn make(move: Move) -> Bool {
  seen = copy @snapshot
  target = @plan.target
  @saved.change(it => it.make(seen, move, target)) catch Outdated(_) {
    catch_up()
    return false
  }

  true
}

pub fn rewire(take seen: Snapshot) -> ignorable Bool {
  @saved.change(it => it.rewire(seen)) catch Outdated(_) {
    catch_up()
    return false
  }

  true
}

fn catch_up() {
  @saved.read_again()
  toasts.show(
    "That wasn't done, since another tab has changed the game. This is how it stands now."
  )
}
