// The tools, a line that says what they've just done, and the stairs.
import icons { Drawing, Icon }
import ../state/bench { Tool }
import ../state/game
import ./readout { Readout }
import ./toolbox_frame { ToolboxFrame }

pub view Toolbox() {
  <ToolboxFrame aria-label="Toolbox">
    // Undo is beside the tools, so that it stays put as the buttons below come and go.
    <div class="tools">
      <div class="segmented" role="group" aria-label="Tools">
        <ToolButton tool={:iron} icon={icons.flame} label="Iron"/>
        <ToolButton tool={:buzzer} icon={icons.bell_ring} label="Buzzer"/>
        <ToolButton tool={:tags} icon={icons.tag} label="Tags"/>
      </div>
      <button class="undo" disabled={game.slip is none} on.click={bench.undo()}>
        <Icon name={icons.undo_2}/>"Undo"
      </button>
    </div>
    <Readout/>
    <div class="buttons">
      if bench.tool == :tags {
        <TagButtons/>
      } else if not bench.picked.is_empty() {
        <PickedButtons/>
      } else {
        <FloorButtons/>
      }
    </div>
  </ToolboxFrame>
}

view ToolButton(tool: Tool, icon: Drawing, label: Str) {
  <button aria-pressed={bench.tool == tool} on.click={bench.take_up(tool)}>
    <Icon name={icon}/>{label}
  </button>
}

// These take the place of the stairs, since leaving a bundle unsoldered would waste a climb.
view PickedButtons() {
  <button class="primary" disabled={bench.picked.size < 2} on.click={bench.solder()}>
    <Icon name={icons.flame}/>"Solder"
  </button>
  if bench.has_picked_joint {
    <button on.click={bench.snip()}><Icon name={icons.scissors}/>"Snip these"</button>
  }
  <button on.click={bench.let_go()}>"Let go"</button>
}

view FloorButtons() {
  floor = game.job.floor()

  <button disabled={game.job.joints(floor).bundles.is_empty()} on.click={bench.snip()}>
    <Icon name={icons.scissors}/>"Snip all"
  </button>
  <button on.click={bench.climb()}>
    <Icon name={if floor == :cellar { icons.arrow_up } else { icons.arrow_down }}/>
    if floor == :cellar { "Climb up" } else { "Climb down" }
  </button>
}

view TagButtons() {
  job = game.job

  if bench.picked is [end] and job.tags.partner(end) is not none {
    <button on.click={bench.untag(end)}><Icon name={icons.eraser}/>"Remove tag"</button>
  }
  <button
    class="primary"
    disabled={job.tags.pairs.size < job.wires() or job.known_mistakes() is not none}
    on.click={bench.switch_on()}
  >
    <Icon name={icons.zap}/>"Switch on"
  </button>
}
