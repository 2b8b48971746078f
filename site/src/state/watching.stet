// The electrician's plan, played back a move at a time.
import ../electrician/plan { Plan }
import ../rules/job { Job, Move }
import ./buzzer
import ./game
import ./sound

// `step` is how many of the plan's moves have been made.
pub data Showing { plan: Plan, step: Size = 0 }

pub fn Showing.job(self) -> Job { @plan.house.job(@plan.seed).after(@plan.moves[..@step]) }

pub fn Showing.latest_move(self) -> Move? { @plan.moves[..@step].last() }

pub fn Showing.is_over(self) -> Bool { @step == @plan.moves.size }

pub var showing: Showing? = none
pub var is_playing = false

// The house shows the electrician's job in place of the player's, while she's being watched.
pub live job_on_show = @showing?.job() else game.job

table pause_after(move: Move?) -> Duration {
  some(:tag(_, _)) => 600ms
  some(:buzz(_))   => 1.2s
  else             => 1.7s
}

task play {
  run while @is_playing

  while @showing is some(showing) and not showing.is_over() {
    await sleep(pause_after(showing.latest_move()))
    advance(1)
  }

  @is_playing = false
}

task leave_with_house {
  restart on game.house

  close()
}

pub fn start(take plan: Plan) {
  @showing = Showing { plan }
  @is_playing = true
}

pub fn close() {
  @showing = none
  @is_playing = false
  buzzer.put_away()
}

pub fn toggle() { @is_playing = not @is_playing }

pub fn step_by(moves: Int) {
  @is_playing = false
  advance(moves)
}

fn advance(moves: Int) {
  before = @showing else return
  now = Showing { ..before, step: (before.step + moves).clamp(0, before.plan.moves.size) }
  @showing = now
  buzzer.put_away()
  match now.latest_move() {
    some(:buzz(place)) => buzzer.sweep(now.job(), place)
    some(:climb) => sound.footsteps()
    some(:switch_on) => sound.fanfare()
    else => {}
  }
}
