// The switch that checks the notes, and what it has found. None of this is saved.
import ../rules/deduction/findings { Findings }
import ../rules/deduction/objections
import ../rules/ends { End }
import ./bench
import ./watching

pub var is_on = false

// The search runs only when its findings are read, and then not again until the notebook changes.
live notes = watching.job_on_show.notes()
pub live findings = Findings(@notes)

live tags = watching.job_on_show.tags
pub live objection = objections.objection(@findings, @tags)

// This is the end that's held for a tag, while the check is on.
pub live asked: End? = if @is_on and bench.is_at_work and bench.tool == :tags {
  bench.picked.first()
} else {
  none
}

pub fn turn(is_on: Bool) { @is_on = is_on }

pub fn is_settled(end: End) -> Bool { @is_on and @findings.is_settled(end) }

pub fn could_be_broken(end: End) -> Bool { @is_on and @findings.could_be_broken(end) }

pub fn is_candidate(end: End) -> Bool {
  @asked is some(asked) and asked.floor != end.floor and @findings.partners(asked).has(end.place)
}

pub fn is_ruled_out(end: End) -> Bool {
  @is_on and @tags.partner(end) is some(far) and not @findings.partners(end).has(far.place)
}
