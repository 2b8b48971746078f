// The wires are 1–C, 2–A, 3–D and 4–B.
fn start(limit: Limit = :unlimited, broken: Int? = none) -> Job {
  Job(Wiring.of([2, 0, 3, 1], broken: broken) else panic("it's one to one"), limit)
}

const right_tags: List<Move> = [:tag(0, 2), :tag(1, 0), :tag(2, 3), :tag(3, 1)]
const swapped_tags: List<Move> = [:tag(0, 0), :tag(1, 2), :tag(2, 3), :tag(3, 1)]

test "the notebook has what was soldered below, and each group that's heard above once" {
  job = start().after([:solder([0, 1]), :climb, :buzz(2), :buzz(0), :buzz(1)])
  expect job.floor() == :attic and job.climbs() == 1
  expect job.trips == [Trip { from: :cellar, soldered: [[0, 1], [2], [3]], heard: [[0, 2], [1]] }]
}

test "a buzz through this floor's own joints sounds, but isn't noted" {
  job = start().after([:solder([0, 1]), :climb, :solder([0, 3]), :climb, :buzz(2)])
  expect job.buzzing(2) == [0, 1, 2]
  expect job.trips[1].heard.is_empty()
  expect job.after([:snip([0]), :buzz(2)]).trips[1].heard == [[1, 2]]
}

test "a broken wire is noted by itself, and its bundle is noted without it" {
  job = start(broken: 1).after([:solder([0, 1, 2]), :climb, :buzz(0), :buzz(3)])
  expect job.trips[0].heard == [[0], [2, 3]] and job.trips[0].unheard() == 1

  later = job.after([:solder([0, 1]), :climb, :snip([0, 1]), :buzz(3), :buzz(1), :climb, :buzz(2)])
  expect later.trips.map(trip => trip.heard) == [[[0], [2, 3]], [[3], [1]], [[2]]]
}

test "a broken wire is silent, and is only named once the house is lit" {
  job = start(broken: 1).after([:solder([0, 1, 2]), :climb])
  expect job.buzzing(0) == [0] and job.buzzing(2) == [2, 3]
  expect job.spliced_wire() is none
  expect job.after(right_tags).after([:switch_on]).spliced_wire() == 1
}

test "the toolbox's limit counts bundles that are merged" {
  var paired = start(limit: :pairs_only).after([:solder([0, 1])])
  expect paired.apply(:solder([1, 2])) fails Refusal.over_limit

  var clamped = start(limit: :clamps(1)).after([:solder([0, 1])])
  expect clamped.apply(:solder([2, 3])) fails Refusal.over_limit
  clamped.apply(:solder([1, 2]))
  expect clamped.joints(:cellar).bundles == [[0, 1, 2]]
}

test "a clamp is freed by a snip or a merge, and each floor has its own" {
  full = start(limit: :clamps(1)).after([:solder([0, 1])])
  expect full.after([:snip([0]), :solder([2, 3])]).joints(:cellar).bundles == [[2, 3]]
  expect full.after([:climb, :solder([2, 3])]).joints(:attic).bundles == [[2, 3]]

  six = Job(Wiring.of(places(6)) else panic("it's one to one"), :clamps(2))
  merged = six.after([:solder([0, 1]), :solder([2, 3]), :solder([1, 2]), :solder([4, 5])])
  expect merged.joints(:cellar).bundles == [[0, 1, 2, 3], [4, 5]]
}

test "a new tag replaces the old ones at both of its ends" {
  var job = start().after([:tag(0, 1), :tag(2, 3), :tag(0, 3)])
  expect job.tags.pairs.size == 1
  expect job.tags.partner(End { floor: :attic, place: 3 }) == End { floor: :cellar, place: 0 }
  expect job.apply(:tag(0, 4)) fails Refusal.no_such_end
  expect job.apply(:switch_on) fails Refusal.tags_missing
  expect job.after([:untag(0)]).tags.pairs.size == 0
}

test "wrong tags blow one fuse however often they're tried, and right ones light the house" {
  var job = start().after(swapped_tags)
  expect job.known_mistakes() is none
  job.apply(:switch_on)
  expect not job.is_lit and job.known_mistakes() == 2 and job.climbs() == 2
  expect job.apply(:switch_on) fails Refusal.tried_before

  job = job.after(right_tags).after([:switch_on])
  expect job.is_lit and job.climbs() == 2
  expect job.apply(:climb) fails Refusal.finished
}

test "every wrong set of tags costs its own fuse, and going back to one doesn't refund it" {
  twice = start().after(swapped_tags).after([:switch_on, :tag(2, 1), :tag(3, 3), :switch_on])
  expect twice.climbs() == 4 and twice.known_mistakes() == 4

  again = twice.after([:untag(0), :climb]).after(swapped_tags).after([:switch_on])
  expect again.climbs() == 5 and again.known_mistakes() == 2
}
