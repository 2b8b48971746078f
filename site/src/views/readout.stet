// The line that says how to use the tool in hand, or what it has just done.
import ../rules/job { Job }
import ../state/bench
import ../state/buzzer
import ../state/game
import ../words/readout

pub view Readout() {
  <p class="readout" class.danger={bench.refusal is not none} role="status">{latest(game.job)}</p>
}

fn latest(job: Job) -> Text {
  if bench.refusal is some(refusal) { return readout.explain(refusal, job.limit) }
  if buzzer.reading is some(reading) {
    return readout.after_buzz(reading.clip, reading.buzzing, job)
  }

  if bench.undone is some(undone) { return readout.after_undo(undone.move, job) }
  match bench.tool {
    :iron => readout.for_iron(job, bench.picked)
    :buzzer => readout.for_buzzer(job)
    :tags => readout.for_tags(job, bench.picked)
  }
}
