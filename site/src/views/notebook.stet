// The notebook lists each trip's groups in full, which tells apart those of the same size.
import ../rules/ends { End, Floor }
import ../rules/job { Job }
import ../rules/trips { Trip }
import ../state/bench
import ./colors

pub view Notebook(job: Job) {
  <section class="notebook">
    <h3>"Notebook"</h3>
    if job.trips.is_empty() {
      <p>"After each trip on the stairs, this lists what you soldered and what you heard."</p>
    }
    for index, trip in job.trips key index {
      <div class="entry">
        <h4>"Trip {index + 1}"</h4>
        <Groups job={job} trip={trip} floor={trip.from} label="Soldered"/>
        <Groups job={job} trip={trip} floor={trip.from.other()} label="Heard"/>
      </div>
    }
  </section>
}

// Both floors' groups go in order of size, so that those which might match are easy to find.
view Groups(job: Job, trip: Trip, floor: Floor, label: Str) {
  groups = trip.groups_on(floor).sorted_by(group => (group.size, group[0]))

  <span class="verb">{label}</span>
  <ul>
    for group in groups key group[0] {
      <li style.background-color={colors.of_size(group.size)}>
        for place in group {
          if place != group[0] { ", " }
          <Name job={job} end={End { floor, place }}/>
        }
      </li>
    }
    if floor != trip.from and trip.unheard() > 0 {
      <li class="unheard">"{trip.unheard()} not noted"</li>
    }
  </ul>
}

view Name(job: Job, end: End) {
  partner = job.tags.partner(end)

  <span
    class="name"
    class.pointed={bench.pointed_at is some(other) and (other == end or partner == other)}
    on.pointerenter={bench.point_at(end)}
    on.pointerleave={bench.point_at(none)}
  >
    {end.name()}
    if partner is some(other) { <sup>{other.name()}</sup> }
  </span>
}
