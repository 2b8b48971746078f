// What the player has in hand. None of this is saved.
import ../rules/ends { End, Floor, places }
import ../rules/job { Move, Refusal }
import ../rules/joints { Group }
import ../rules/progress { Snapshot }
import ./buzzer
import ./game
import ./sound
import ./watching

const time_on_stairs = 900ms

pub type Tool = iron | buzzer | tags

// This move has been taken back, which left the job as it is in `left`.
pub data Undone { move: Move, left: Snapshot }

pub var tool = Tool.iron

// These ends have been picked, but nothing has been done with them yet.
pub var picked: List<End> = []
pub var refusal: Refusal? = none
pub var undone: Undone? = none

// The pointer or the focus is on this end, so its companions are picked out.
pub var pointed_at: End? = none

pub live is_at_work = not game.job.is_lit and watching.showing is none

pub live has_picked_joint = @picked.any(end => game.job.joints(end.floor).holds(end.place))

live floor = game.job.floor()
live joints = Floor.all.map(either => game.job.joints(either))

// This also runs when another tab moves the player.
task arrive {
  restart on game.house, game.seed, @floor

  take_up(if game.job.trips.is_empty() { :iron } else { :buzzer })
}

// A reading is out of date once either floor's joints change, whichever tab changed them.
task unclip {
  restart on @joints

  buzzer.put_away()
}

// The word on an undo is out of date once the job moves on, whichever tab moved it.
task forget_undone {
  run while @undone is some(undone) and undone.left != game.snapshot

  @undone = none
}

pub fn take_up(chosen: Tool) {
  @tool = chosen
  let_go()
}

pub fn point_at(end: End?) { @pointed_at = end }

pub fn let_go() {
  @picked = []
  @refusal = none
  @undone = none
  buzzer.put_away()
}

// A tag is only a note of what the player believes, so it can be written from either floor.
pub fn can_reach(end: End) -> Bool { @is_at_work and (end.floor == @floor or @tool == :tags) }

pub fn touch(end: End) {
  match @tool {
    :iron => pick(end)
    :buzzer => buzz(end)
    :tags => tag(end)
  }
}

// The reading is noted before the probe sets off, so nothing is lost if it's interrupted.
fn buzz(end: End) {
  if make(:buzz(end.place)) { buzzer.sweep(game.job, end.place) }
}

fn pick(end: End) {
  @refusal = none
  @undone = none
  if @picked.has(end) { @picked.retain(other => other != end) } else { @picked.push(end) }
}

// The first end is held until one is picked on the other floor.
fn tag(end: End) {
  if @picked is [first] and first.floor != end.floor {
    (cellar, attic) = if end.floor == :attic { (first, end) } else { (end, first) }
    make(:tag(cellar.place, attic.place))
  } else {
    @picked.retain(other => other == end)
    pick(end)
  }
}

pub fn untag(end: End) {
  partner = game.job.tags.partner(end) else return
  make(:untag(if end.floor == :cellar { end.place } else { partner.place }))
}

pub fn switch_on() {
  if not make(:switch_on) { return }
  if game.job.is_lit { sound.fanfare() } else { sound.blown_fuse() }
}

pub fn solder() {
  if @picked.size >= 2 { make(:solder(@picked.map(end => end.place))) }
}

// Snips the picked ends, or the whole floor if none is picked.
pub fn snip() {
  if @picked.is_empty() {
    make(:snip(places(game.job.wires())))
  } else if @has_picked_joint {
    make(:snip(@picked.map(end => end.place)))
  }
}

// The ends stay picked, since this may be to free a clamp for them.
pub fn snip_knot(bundle: Group) {
  kept = copy @picked
  make(:snip(bundle))
  @picked = kept
}

pub fn undo() {
  move = (copy game.slip) else return
  let_go()
  if game.undo() { @undone = Undone { move, left: game.snapshot } }
}

// A second press on the way is ignored, so that a double click doesn't cost two climbs.
pub action climb() {
  skip if running

  if make(:climb) { sound.footsteps() }
  await sleep(time_on_stairs)
}

// Returns whether the move was made. If the rules refuse it, the ends stay picked, so that the
// player can put it right.
pub fn make(move: Move) -> ignorable Bool {
  is_made = game.make(move) catch refused {
    @refusal = refused
    return false
  }

  let_go()
  is_made
}
