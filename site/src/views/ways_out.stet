// The two things to do when a job has gone wrong: start again, or see how it's done.
import icons { Icon }
import widgets/dialog
import ../state/game
import ../state/watching

pub view WaysOut() {
  <div class="row">
    <button class="ghost small" on.click={await watch()}>
      <Icon name={icons.hard_hat}/>"Watch the electrician"
    </button>
    if not game.job.is_lit {
      <button class="ghost small end" on.click={await start_over()}>
        <Icon name={icons.shuffle}/>"Start over"
      </button>
    }
  </div>
}

// An answer is about the job as it was when the question was asked.
fn start_over() {
  seen = copy game.snapshot
  detail = "Your notes and tags go, and the wires are shuffled."
  if await dialog.confirm("Start this house over?", detail: detail, accept: "Rewire") {
    game.rewire(seen)
  }
}

// An unfinished house is rewired before the plan is shown, so that a reload can't keep the answer.
fn watch() {
  if game.job.is_lit { return watching.start(game.plan) }
  seen = copy game.snapshot
  plan = copy game.plan
  detail = "That gives away the answer, so you'll start over afterward, with the wires shuffled."
  if not await dialog.confirm("Watch her do this house?", detail: detail, accept: "Watch") {
    return
  }

  if game.rewire(seen) { watching.start(plan) }
}
