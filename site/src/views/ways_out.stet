// The two things to do when a job has gone wrong: start again, or see how it's done.
import icons { Icon }
import widgets/dialog
import ../state/game
import ../state/replay

pub view WaysOut() {
  <div class="row">
    <button class="ghost small" on.click={await watch()}>
      <Icon name={icons.hard_hat}/>"Watch the electrician"
    </button>
    if not game.job.is_lit {
      <button class="ghost small end" on.click={await start_over()}>
        <Icon name={icons.shuffle}/>"Start over"
      </button>
    }
  </div>
}

fn start_over() {
  seen = copy game.snapshot
  if await agrees(
    "Start this house over?",
    "Your notes and tags go, and the wires are shuffled.",
    "Rewire",
  ) {
    game.rewire(seen)
  }
}

// An unfinished house is rewired before the plan is shown, so that a reload can't keep the answer.
fn watch() {
  if game.job.is_lit { return replay.start(game.plan) }
  seen = copy game.snapshot
  detail = "That gives away the answer, so you'll start over afterward, with the wires shuffled."
  if not await agrees("Watch her do this house?", detail, "Watch") { return }
  plan = copy game.plan
  game.rewire(seen)
  replay.start(plan)
}

// The answer doesn't count if another tab has moved on to a different house meanwhile.
fn agrees(question: Str, detail: Str, accept: Str) -> Bool {
  house = game.house
  is_accepted = await dialog.confirm(question, detail: detail, accept: accept)
  is_accepted and game.house == house
}
