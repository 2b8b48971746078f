// The saved game, and the job that's in hand.
import storage
import widgets/toasts
import ../electrician/plan { Plan }
import ../rules/houses { House, Seed, wirings_per_house }
import ../rules/job { Move }
import ../rules/progress { Outdated, Progress, Snapshot }

var first_seed: Seed = Random.below(wirings_per_house)

// The slot's own notice can be dismissed, so the page draws `is_unsaved` in its place.
live saved = storage.slot("cellar-to-attic", Progress(@first_seed), shows_notice: false)
pub live is_unsaved = @saved.has_failed

pub live house = @saved.value.house
pub live seed = @saved.value.attempt().seed
pub live bests = @saved.value.bests
pub live seals = @saved.value.seals
pub live snapshot = @saved.value.snapshot()
live history = @saved.value.history()
pub live job = @history.job
pub live slip: Move? = @history.slip_at.map(index => @snapshot.attempt.moves[index])
pub live plan = Plan(@house, @seed)

// A tab that has read the game keeps it if the save is spoiled later, and so has lost nothing.
live is_lost = @saved.is_unreadable and @saved.found is none

// This outlasts `is_lost`, so that no save, by any tab, takes the notice away before it's seen.
pub var shows_loss = false

task report_loss {
  run while @is_lost

  @shows_loss = true
}

pub fn dismiss_loss() { @shows_loss = false }

// A tab that was frozen may not have heard of the text that it's about to save over.
fn look_for_loss() {
  if @is_lost or @saved.found is not none { return }
  @saved.read_again()
  if @is_lost { @shows_loss = true }
}

pub fn visit(chosen: House) {
  dismiss_loss()
  look_for_loss()
  @saved.change(it => it.house = chosen)
}

// This, `undo` and `rewire` do nothing, and return false, if another tab has changed the job first.
pub fn make(move: Move) -> Bool {
  seen = copy @snapshot
  target = @plan.target
  dismiss_loss()
  look_for_loss()
  @saved.change(it => it.make(seen, move, target)) catch Outdated(_) {
    catch_up()
    return false
  }

  true
}

pub fn undo() -> Bool {
  seen = copy @snapshot
  dismiss_loss()
  look_for_loss()
  @saved.change(it => it.undo(seen)) catch Outdated(_) {
    catch_up()
    return false
  }

  true
}

pub fn rewire(take seen: Snapshot) -> ignorable Bool {
  look_for_loss()
  @saved.change(it => it.rewire(seen)) catch Outdated(_) {
    catch_up()
    return false
  }

  true
}

fn catch_up() {
  @saved.read_again()
  toasts.show(
    "That wasn't done, since another tab has changed the game. This is how it stands now."
  )
}
