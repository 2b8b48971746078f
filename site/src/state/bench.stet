// What the player has in hand. None of this is saved.
import ../rules/ends { End, places }
import ../rules/job { Move, Refusal }
import ./game

const time_on_stairs = 900ms

// These ends have been picked, but nothing has been done with them yet.
pub var picked: List<End> = []
pub var refusal: Refusal? = none

// Leaving a bundle unsoldered would waste a climb.
pub live can_climb = @picked.size < 2

live floor = game.job.floor()

// This also runs when another tab moves the player.
task arrive {
  restart on game.house, game.seed, @floor

  let_go()
}

pub fn let_go() {
  @picked = []
  @refusal = none
}

pub fn can_reach(end: End) -> Bool { end.floor == @floor }

pub fn touch(end: End) {
  @refusal = none
  if @picked.has(end) { @picked.retain(other => other != end) } else { @picked.push(end) }
}

pub fn solder() {
  if @picked.size >= 2 { make(:solder(@picked.map(end => end.place))) }
}

// Snips the picked ends, or the whole floor if none is picked.
pub fn snip() {
  make(
    :snip(if @picked.is_empty() { places(game.job.wires()) } else { @picked.map(end => end.place) })
  )
}

// A second press on the way is ignored, so that a double click doesn't cost two climbs.
pub action climb() {
  skip if running

  if not @can_climb { return }
  make(:climb)
  await sleep(time_on_stairs)
}

// If the move is refused, the ends stay picked, so that the player can put it right.
pub fn make(move: Move) {
  game.make(move) catch refused {
    @refusal = refused
    return
  }

  let_go()
}
