// What a buzz shows of the other floor's bundles. Nothing here runs: it's what the claims about the
// notebook rest on.
import ./circuit { Circuit, Route }
import ./ends { End, Floor }
import ./joints { Group, are_apart, are_together }
import ./wiring { Wiring, wires_never_meet }

// Two ends on `floor` are linked if both wires are sound, and they end in one of `far_groups`.
pub spec fn are_linked(wiring: Wiring, far_groups: [Group], floor: Floor, a: Int, b: Int) -> Bool {
  a == b
    or (wiring.far_place(floor, a) is some(far_a)
      and wiring.far_place(floor, b) is some(far_b)
      and are_together(far_groups, far_a, far_b))
}

// The group has all the ends that are linked to any one of its own, and no others.
pub spec fn is_linked_group(
  wiring: Wiring,
  far_groups: [Group],
  floor: Floor,
  group: [Int],
) -> Bool {
  every a in group {
    every b in 0..wiring.count() { group.has(b) == are_linked(wiring, far_groups, floor, a, b) }
  }
}

// A buzz is clean if it meets no joint on its own floor.
pub spec fn is_clean(circuit: Circuit, clip: End) -> Bool {
  every place in 0..circuit.wiring.count() {
    if circuit.has_path(clip, End { floor: clip.floor, place }) {
      not circuit.joints(clip.floor).holds(place)
    }
  }
}

// A clean buzz finds just the ends that are linked by the other floor's groups.
pub proof fn clean_buzz_finds_group(
  circuit: Circuit,
  clip: End,
  far_groups: [Group],
  buzzing: [Int],
) {
  require circuit.has(clip) and is_clean(circuit, clip)
  require circuit.joints(clip.floor.other()).are_shown_by(far_groups, circuit.wiring.count())
  require every place in buzzing { 0 <= place < circuit.wiring.count() }
  require every place in 0..circuit.wiring.count() {
    buzzing.has(place) == circuit.has_path(clip, End { floor: clip.floor, place })
  }

  claim is_linked_group(circuit.wiring, far_groups, clip.floor, buzzing)

  wiring = circuit.wiring
  floor = clip.floor
  prove every place in 0..wiring.count() {
    buzzing.has(place) == are_linked(wiring, far_groups, floor, clip.place, place)
  } by {
    clean_buzz_finds_links(circuit, clip, End { floor, place })
    loose_ends_link_nothing(circuit, far_groups, floor, clip.place, place)
  }

  // That was for the clip, and any other end of the group would have heard the same.
  prove every a in buzzing {
    every b in 0..wiring.count() {
      buzzing.has(b) == are_linked(wiring, far_groups, floor, a, b)
    }
  } by {
    links_are_shared(wiring, far_groups, floor, clip.place, a, b)
  }
}

// The notebook adds a group of one for each loose end, and those make no difference.
proof fn loose_ends_link_nothing(
  circuit: Circuit,
  far_groups: [Group],
  floor: Floor,
  a: Int,
  b: Int,
) {
  require circuit.joints(floor.other()).are_shown_by(far_groups, circuit.wiring.count())
  claim are_linked(circuit.wiring, far_groups, floor, a, b)
    == are_linked(circuit.wiring, circuit.joints(floor.other()).bundles, floor, a, b)

  wires_never_meet(circuit.wiring)
}

// Ends that are linked to each other are linked to the same ends.
proof fn links_are_shared(
  wiring: Wiring,
  far_groups: [Group],
  floor: Floor,
  a: Int,
  b: Int,
  other: Int,
) {
  require are_apart(far_groups) and are_linked(wiring, far_groups, floor, a, b)
  claim are_linked(wiring, far_groups, floor, a, other)
    == are_linked(wiring, far_groups, floor, b, other)
}

// Current gets to `end` with no help from a joint on the clip's floor.
spec fn is_near(circuit: Circuit, clip: End, end: End) -> Bool {
  bundles = circuit.joints(clip.floor.other()).bundles
  if end.floor == clip.floor {
    return are_linked(circuit.wiring, bundles, clip.floor, clip.place, end.place)
  }

  circuit.wiring.far_place(clip.floor, clip.place) is some(far)
    and (far == end.place or are_together(bundles, far, end.place))
}

// Each link gives a path, and no path gets beyond the links.
proof fn clean_buzz_finds_links(circuit: Circuit, clip: End, probe: End) {
  require circuit.has(clip) and probe.floor == clip.floor and is_clean(circuit, clip)
  claim circuit.has_path(clip, probe) == are_linked(
    circuit.wiring,
    circuit.joints(clip.floor.other()).bundles,
    clip.floor,
    clip.place,
    probe.place,
  )

  link_is_path(circuit, clip, probe)
  prove every route: Route {
    if circuit.is_path(route, clip, probe) { is_near(circuit, clip, probe) }
  } by {
    clean_route_stays_near(circuit, route, clip, probe)
  }
}

proof fn wire_is_step(circuit: Circuit, from: End, to: End) {
  require from.floor != to.floor
  claim circuit.is_step(from, to) == (circuit.wiring.far_place(from.floor, from.place) == to.place)
  claim circuit.is_step(from, to) == (circuit.wiring.far_place(to.floor, to.place) == from.place)

  wires_never_meet(circuit.wiring)
}

proof fn link_is_path(circuit: Circuit, clip: End, probe: End) {
  require probe.floor == clip.floor
  claim if is_near(circuit, clip, probe) { circuit.has_path(clip, probe) }

  if clip == probe {
    prove circuit.is_path(Route { ends: [clip] }, clip, probe)
  } else if is_near(circuit, clip, probe)
      and circuit.wiring.far_place(clip.floor, clip.place) is some(out)
      and circuit.wiring.far_place(clip.floor, probe.place) is some(back) {
    floor = clip.floor.other()
    (first, second) = (End { floor, place: out }, End { floor, place: back })

    // The path goes out along one wire, through the far joint, and back along the other wire.
    wire_is_step(circuit, clip, first)
    prove circuit.is_step(first, second)
    wire_is_step(circuit, second, probe)
    prove circuit.is_path(Route { ends: [clip, first, second, probe] }, clip, probe)
  }
}

proof fn clean_step_stays_near(circuit: Circuit, clip: End, from: End, to: End) {
  require is_clean(circuit, clip) and is_near(circuit, clip, from) and circuit.is_step(from, to)
  claim is_near(circuit, clip, to)

  if from.floor != to.floor {
    wire_is_step(circuit, from, to)
    if from.floor != clip.floor { wire_is_step(circuit, from, clip) }
  } else if from.floor == clip.floor {
    link_is_path(circuit, clip, from)
  }
}

proof fn clean_route_stays_near(circuit: Circuit, route: Route, clip: End, to: End) {
  require is_clean(circuit, clip) and circuit.is_path(route, clip, to)
  claim is_near(circuit, clip, to)
  decreases route.ends.size

  last = route.ends.size - 1
  if last > 0 {
    clean_route_stays_near(circuit, Route { ends: route.ends[..last] }, clip, route.ends[last - 1])
    clean_step_stays_near(circuit, clip, route.ends[last - 1], to)
  }
}
