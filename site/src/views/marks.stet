// The marks beside each end, which give the size of its group on each trip.
import icons { Icon }
import ../rules/ends { End, Floor }
import ../rules/job { Job }
import ../rules/trips { Trip }
import ../state/bench
import ./colors

// Older trips are only in the notebook, so that the house stays on the screen.
const trips_shown = 5

pub view Marks(job: Job, floor: Floor) {
  <div class="marks" aria-hidden="true">
    for index in max(0, job.trips.size - trips_shown)..job.trips.size {
      trip = job.trips[index]
      <div class="line trip-{index + 1}">
        <span class="trip">
          <span class="wide-only">"Trip"</span>{index + 1}
          <Icon name={if trip.from == floor { icons.flame } else { icons.bell_ring }}/>
        </span>
        <div class="cells">
          for place in 0..job.wires() { <Mark trip={trip} end={End { floor, place }}/> }
        </div>
      </div>
    }
  </div>
}

view Mark(trip: Trip, end: End) {
  if trip.group_of(end) is some(group) {
    <span
      class="mark"
      class.companion={
        bench.pointed_at is some(other) and other.floor == end.floor and group.has(other.place)
      }
      style.background-color={colors.of_size(group.size)}
      on.pointerenter={bench.point_at(end)}
      on.pointerleave={bench.point_at(none)}
    >
      {group.size}
    </span>
  } else {
    <span class="mark unknown">"?"</span>
  }
}
