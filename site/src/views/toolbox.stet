// The tools, a line that says what they've just done, and the stairs.
import icons { Icon }
import ../rules/job { Refusal }
import ../rules/joints { Limit }
import ../state/bench
import ../state/game

table explain(refusal: Refusal, limit: Limit) -> Str {
  :over_limit   | :pairs_only => "This iron can only join two ends."
  :over_limit   | _           => "There's no clamp left on this floor. Snip a bundle, or add to one."
  :tags_missing | _           => "Tag every wire first."
  :tried_before | _           => "These tags have already blown a fuse."
  :no_such_end  | _           => "This house has no such end."
  :finished     | _           => "This house is already lit."
}

pub view Toolbox() {
  <section class="toolbox" aria-label="Toolbox">
    <p class="readout" class.refused={bench.refusal is not none} role="status">
      if bench.refusal is some(refusal) {
        {explain(refusal, game.job.limit)}
      } else {
        "Pick two or more ends in the {game.job.floor().name}, then solder them into a bundle."
      }
    </p>
    <IronButtons/>
    <div class="buttons"><StairsButton/></div>
  </section>
}

view IronButtons() {
  joints = game.job.joints(game.job.floor())

  <div class="buttons">
    <button
      disabled={bench.picked.size < 2}
      class.primary={bench.picked.size >= 2}
      on.click={bench.solder()}
    >
      <Icon name={icons.flame}/>"Solder"
    </button>
    if bench.picked.is_empty() {
      <button disabled={joints.bundles.is_empty()} on.click={bench.snip()}>
        <Icon name={icons.scissors}/>"Snip all"
      </button>
    } else {
      <button
        disabled={not bench.picked.any(end => joints.holds(end.place))}
        on.click={bench.snip()}
      >
        <Icon name={icons.scissors}/>"Snip these"
      </button>
      <button on.click={bench.let_go()}>"Let go"</button>
    }
  </div>
}

view StairsButton() {
  is_below = game.job.floor() == :cellar

  <button disabled={not bench.can_climb} on.click={bench.climb()}>
    <Icon name={if is_below { icons.arrow_up } else { icons.arrow_down }}/>
    if is_below { "Climb up" } else { "Climb down" }
  </button>
}
