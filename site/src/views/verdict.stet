// This takes the toolbox's place once the house is lit.
import icons { Icon }
import ../rules/ends { tag_name }
import ../rules/job { Job }
import ../rules/progress { Score, deserves_seal }
import ../state/checking
import ../state/game
import ../state/saving
import ./toolbox_frame { ToolboxFrame }

pub view Verdict(job: Job) {
  score = Score { climbs: job.climbs(), target: game.plan.target }
  open_wires = job.wires() - checking.findings.settled()

  <ToolboxFrame class="verdict" aria-label="The house is lit" tabindex="-1" autofocus>
    <div class="award" role="img" aria-label="{score.bulbs()} of 3 bulbs">
      for bulb in 0..3 {
        <Icon name={icons.lightbulb} class.lit={bulb < score.bulbs()}/>
      }
    </div>
    <h3>"Lit in {score.climbs.with_noun("climb", "climbs")}!"</h3>
    if saving.is_unsaved {
      <p class="danger"><strong>"This result isn't saved."</strong></p>
    }
    <p>{comparison(score)}</p>
    <p class="certainty">
      if open_wires == 0 {
        "Your notes settled every wire."
      } else {
        "Your notes left {open_wires.with_noun("wire", "wires")} open."
      }
    </p>
    // A job that was lit before there were seals may deserve one that it was never given.
    if game.seals.has(game.house) and deserves_seal(job, score.target) {
      <p class="seal">
        <Icon class="rosette" name={icons.award}/>"That earns this house its seal."
      </p>
    }
    if job.spliced_wire() is some(cellar) and job.tags.pairs.get(cellar) is some(attic) {
      <p>"Wire {tag_name(cellar, attic)} was the broken one, and is spliced now."</p>
    }
    <div class="buttons">
      <button on.click={game.rewire(game.snapshot)}>
        <Icon name={icons.shuffle}/>"Play again"
      </button>
      if game.house.next() is some(next) {
        <button class="primary" on.click={game.visit(next)}>
          "Next house"<Icon name={icons.arrow_right}/>
        </button>
      }
    </div>
  </ToolboxFrame>
}

fn comparison(score: Score) -> Text {
  if score.climbs < score.target {
    return "That beats the electrician, though it took a lucky guess."
  }

  if score.climbs == score.target { return "That's as few as the electrician took." }
  "The electrician did it in {score.target}."
}
