// The cellar or the attic, with its row of ends.
import ../rules/ends { End, Floor }
import ../rules/job { Job }
import ../state/bench
import ../state/buzzer
import ../state/checking
import ./bundles { Bundles }
import ./check { BrokenFlag, SettledFlag }
import ./marks { Marks }

pub view FloorPlan(job: Job, floor: Floor) {
  is_here = job.floor() == floor

  <section
    class="floor {floor.name}"
    class.here={is_here or job.is_lit}
    aria-label="The {floor.name}"
  >
    <div class="line slack">
      <span></span><Bundles job={job} floor={floor} is_in_reach={is_here and bench.is_at_work}/>
    </div>
    <div class="line">
      <h3>{floor.name}</h3>
      <div class="cells">
        for place in 0..job.wires() { <EndButton end={End { floor, place }}/> }
      </div>
    </div>
    <Marks trips={job.trips} wires={job.wires()} floor={floor}/>
    <div class="line">
      <span class="caption">"Tags"</span>
      <div class="cells">
        for place in 0..job.wires() { <Tag job={job} end={End { floor, place }}/> }
      </div>
    </div>
    <div class="sr-only" aria-hidden="true">
      for place in 0..job.wires() { <Description end={End { floor, place }}/> }
    </div>
  </section>
}

view EndButton(end: End) {
  <button
    class="wire-end plain"
    class.clipped={buzzer.is_clipped(end)}
    class.probed={buzzer.is_probed(end)}
    class.buzzing={buzzer.has_buzzed(end)}
    class.candidate={checking.is_candidate(end)}
    aria-label="End {end.name()}"
    aria-describedby="tag-{end.floor.name}-{end.place} check-{end.floor.name}-{end.place}"
    aria-pressed={bench.picked.has(end)}
    disabled={not bench.can_reach(end)}
    on.click={bench.touch(end)}
    on.pointerenter={bench.point_at(end)}
    on.pointerleave={bench.point_at(none)}
    on.focus={bench.point_at(end)}
    on.blur={bench.point_at(none)}
  >
    {end.name()}
    <span class="flags">
      if checking.is_settled(end) { <SettledFlag/> }
      if checking.could_be_broken(end) { <BrokenFlag/> }
    </span>
  </button>
}

// This tells a screen reader all that the check shows on an end.
view Description(end: End) {
  <span id="check-{end.floor.name}-{end.place}">
    if checking.is_ruled_out(end) { "Its tag is ruled out. " }
    if checking.is_settled(end) { "Settled. " }
    if checking.could_be_broken(end) { "Could be broken. " }
    if checking.is_candidate(end) and checking.asked is some(asked) { "Could be {asked.name()}. " }
  </span>
}

view Tag(job: Job, end: End) {
  partner = job.tags.partner(end)

  <span
    id="tag-{end.floor.name}-{end.place}"
    class="tag"
    class.blank={partner is none}
    class.ruled-out={checking.is_ruled_out(end)}
  >
    {partner?.name() else "·"}
  </span>
}
