// This takes the toolbox's place once the house is lit.
import icons { Icon }
import ../rules/ends { End }
import ../rules/job { Job }
import ../rules/progress { Score }
import ../state/game

pub view Verdict(job: Job) {
  score = Score { climbs: job.climbs(), target: game.plan.target }

  <section class="toolbox verdict" aria-label="The house is lit" tabindex="-1" autofocus>
    <div class="award" role="img" aria-label="{score.bulbs()} of 3 bulbs">
      for bulb in 0..3 {
        <Icon name={icons.lightbulb} class.lit={bulb < score.bulbs()}/>
      }
    </div>
    <h3>"Lit in {score.climbs.with_noun("climb", "climbs")}!"</h3>
    <p>{comparison(score)}</p>
    if job.spliced_wire() is some(place) {
      end = End { floor: :cellar, place }
      if job.tags.partner(end) is some(top) {
        <p>"Wire {end.name()}–{top.name()} was the broken one, and is spliced now."</p>
      }
    }
    <div class="buttons">
      <button on.click={game.rewire(game.snapshot)}>
        <Icon name={icons.shuffle}/>"Play again"
      </button>
      if game.house.next() is some(next) {
        <button class="primary" on.click={game.visit(next)}>
          "Next house"<Icon name={icons.arrow_right}/>
        </button>
      }
    </div>
  </section>
}

fn comparison(score: Score) -> Text {
  if score.climbs < score.target {
    return "That beats the electrician, though it took a lucky guess."
  }

  if score.climbs == score.target { return "That's as few as the electrician took." }
  "The electrician did it in {score.target}."
}
