// The switch that checks the notes, and what it has to say.
import icons { Icon }
import ../rules/job { Job }
import ../state/checking
import ../state/watching
import ../words/remarks

pub view Check(job: Job) {
  <section class="check" aria-label="The check">
    <label>
      <input
        type="checkbox"
        role="switch"
        checked={checking.is_on}
        on.change={checking.turn(checked)}
      />
      "Check my notes"
    </label>
    <div class="remarks" aria-live="polite">
      if checking.is_on { <Remarks has_break={job.has_break()}/> }
    </div>
  </section>
}

// Each line begins with the look that its ends have in the house.
view Remarks(has_break: Bool) {
  found = checking.findings

  <p class="tally"><SettledFlag/>{remarks.tally(found, watching.showing is not none)}</p>
  if found.settled() > 0 { <p class="sr-only">{remarks.settled_ends(found)}</p> }
  if checking.asked is some(end) {
    <p class="partners"><span class="flag swatch"></span>{remarks.partners(found, end)}</p>
  }
  if has_break {
    <p class="suspects"><BrokenFlag/>{remarks.broken_ends(found)}</p>
  }
  if checking.objection is some(objection) {
    <p class="objection"><Icon class="flag crossed" name={icons.x}/>{remarks.explain(objection)}</p>
  }
}

pub view SettledFlag() { <Icon class="flag settled" name={icons.check}/> }

pub view BrokenFlag() { <Icon class="flag broken" name={icons.zap}/> }
