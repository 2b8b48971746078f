// The coach talks a newcomer through the cottage. It goes by the job as it stands, so it has
// something to say however far they stray.
import ../rules/ends { End, names, places }
import ../rules/job { Job }
import ../rules/joints { Group }
import ../rules/trips { Trip }

// `left_off` is how many of the earliest trips have no marks on the house.
pub fn advice(job: Job, left_off: Size) -> Text {
  trip = job.trips.last() else return opening_advice(job)
  floor = job.floor()
  if trip.unheard() > 0 {
    if job.joints(floor).bundles.is_empty() {
      return "Buzz each end that's marked with a ?. Its mark becomes the size of its bundle in the {floor.other().name}."
    }

    return "The joints on this floor would carry the buzz too. Snip them all, and then buzz."
  }

  if are_marks_distinct(job, job.trips[left_off..], []) {
    return "A wire has the same marks at both ends, and now no two wires are alike. Take the tags, match them up, and switch on."
  }

  if are_marks_distinct(job, job.trips, []) {
    return "Your notes tell the wires apart, but the marks on the house aren't enough. See the notebook for the earlier trips' group sizes, then tag and switch on."
  }

  if are_marks_distinct(job, job.trips, job.joints(floor).bundles) {
    return "That gives every wire its own marks. Take the stairs to the {floor.other().name}."
  }

  if trip.heard.sorted_by(group => group.size) is [[lone], [a, b], [c, d, _]] {
    if snipping_advice(job, [[lone, a, c], [b, d]]) is some(words) { return words }
    return "Ends with the same mark are still alike. Take the iron and part them: solder {names(floor, [lone, a, c].sorted())} together, and then {names(floor, [b, d].sorted())}."
  }

  "Ends with the same marks are still alike. Part them by soldering them into bundles of different sizes, and take the stairs."
}

fn opening_advice(job: Job) -> Text {
  if job.joints(:cellar).bundles.map(bundle => bundle.size).sorted() == [2, 3] {
    return "One, two and three: you'll know those groups by their sizes upstairs. Climb up."
  }

  if snipping_advice(job, [[1, 2], [3, 4, 5]]) is some(words) { return words }
  "The wires all look alike, but bundles of different sizes don't. Solder 2 and 3 together, and then 4, 5 and 6. Leave 1 loose."
}

// The iron only adds to a bundle, so one that isn't part of a wanted bundle has to go first.
fn snipping_advice(job: Job, wanted: [Group]) -> Text? {
  stray = try job.joints(job.floor()).bundles
    .first_where(bundle => not wanted.any(group => bundle.all(place => group.has(place))))
  "The bundle of {names(job.floor(), stray)} is in the way of the usual plan. Press its knot to snip it, unless you have a plan of your own."
}

// Whether each end on this floor would have its own marks on these trips, if these bundles added
// one more.
fn are_marks_distinct(job: Job, trips: [Trip], bundles: [Group]) -> Bool {
  // A trip that was only partly buzzed may have no marks to match on the other floor.
  finished = trips.filter(trip => trip.unheard() == 0)
  marks = places(job.wires()).map(
    place => (
      finished.map(trip => trip.group_of(End { floor: job.floor(), place })?.size),
      bundles.first_where(bundle => bundle.has(place))?.size,
    )
  )
  Set.of(marks).size == job.wires()
}
