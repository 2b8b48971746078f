// The saved game, and the job that's in hand.
import ../electrician/plan { Plan }
import ../rules/houses { House }
import ../rules/job { Move }
import ../rules/progress { Snapshot }
import ./saving
import ./unreadable

pub live house = saving.current.house
pub live seed = saving.current.attempt().seed
pub live bests = saving.current.bests
pub live seals = saving.current.seals
pub live snapshot = saving.current.snapshot()
live history = saving.current.history()
pub live job = @history.job
pub live slip: Move? = @history.slip_at.map(index => @snapshot.attempt.moves[index])
pub live plan = Plan(@house, @seed)

pub fn visit(chosen: House) {
  unreadable.dismiss_notice()
  saving.change(it => it.house = chosen)
}

// This, `undo` and `rewire` do nothing, and return false, if another tab has changed the job first.
pub fn make(move: Move) -> Bool {
  seen = copy @snapshot
  target = @plan.target
  unreadable.dismiss_notice()
  saving.change(it => it.make(seen, move, target))
}

pub fn undo() -> Bool {
  seen = copy @snapshot
  unreadable.dismiss_notice()
  saving.change(it => it.undo(seen))
}

// This leaves the notice of an unreadable save up, on purpose. That goes when the player plays on,
// and starting over or watching the electrician isn't yet playing.
pub fn rewire(take seen: Snapshot) -> ignorable Bool { saving.change(it => it.rewire(seen)) }
