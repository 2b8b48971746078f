// This takes the toolbox's place while the electrician works.
import icons { Icon }
import ../state/watching { Showing }
import ../words/narration
import ./toolbox_frame { ToolboxFrame }

pub view Playback(showing: Showing) {
  <ToolboxFrame aria-label="The electrician's plan">
    <div class="row">
      <strong>"The electrician's plan"</strong>
      <small class="muted end">"Move {showing.step} of {showing.plan.moves.size}"</small>
    </div>
    <p class="readout" role="status">
      if showing.latest_move() is some(move) {
        {narration.describe(move, showing.job())}
      } else {
        "This is the job that set the target. She had the same wires and the same tools as you."
      }
    </p>
    <div class="buttons">
      <button
        aria-label="Previous move"
        disabled={showing.step == 0}
        on.click={watching.step_by(-1)}
      >
        <Icon name={icons.chevron_left}/>
      </button>
      <button
        aria-label={if watching.is_playing { "Pause" } else { "Play" }}
        disabled={showing.is_over()}
        autofocus
        on.click={watching.toggle()}
      >
        <Icon name={if watching.is_playing { icons.pause } else { icons.play }}/>
      </button>
      <button aria-label="Next move" disabled={showing.is_over()} on.click={watching.step_by(1)}>
        <Icon name={icons.chevron_right}/>
      </button>
      <button class="primary" on.click={watching.close()}>"Done"</button>
    </div>
  </ToolboxFrame>
}
