// The cellar or the attic, with its row of ends.
import ../rules/ends { End, Floor }
import ../rules/job { Job }
import ../state/bench
import ./bundles { Bundles }

pub view FloorPlan(job: Job, floor: Floor) {
  is_here = job.floor() == floor

  <section class="floor {floor.name}" class.here={is_here} aria-label="The {floor.name}">
    <div class="line slack">
      <span></span><Bundles job={job} floor={floor} is_in_reach={is_here}/>
    </div>
    <div class="line">
      <h3>{floor.name}</h3>
      <div class="cells">
        for place in 0..job.wires() { <EndButton end={End { floor, place }}/> }
      </div>
    </div>
  </section>
}

view EndButton(end: End) {
  <button
    class="wire-end plain"
    aria-label="End {end.name()}"
    aria-pressed={bench.picked.has(end)}
    disabled={not bench.can_reach(end)}
    on.click={bench.touch(end)}
  >
    {end.name()}
  </button>
}
