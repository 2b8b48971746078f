// Where current can flow, which is all that the buzzer knows.
import ./ends { End, Floor, places }
import ./joints { Group, Joints, is_in_order }
import ./wiring { Wiring }

pub data Circuit { wiring: Wiring, cellar: Joints = Joints(), attic: Joints = Joints() }

pub fn Circuit.joints(self, floor: Floor) -> edit Joints {
  if floor == :cellar { @cellar } else { @attic }
}

pub fn Circuit.has(self, end: End) -> Bool { 0 <= end.place < @wiring.count() }

// One step of a path is a joint on either floor, or a wire that isn't broken.
pub spec fn Circuit.is_step(self, from: End, to: End) -> Bool {
  @has(from) and @has(to) and match (from.floor, to.floor) {
    (:cellar, :cellar) => @cellar.joins(from.place, to.place)
    (:attic, :attic) => @attic.joins(from.place, to.place)
    (:cellar, :attic) =>
      @wiring.attic_places[from.place] == to.place and @wiring.broken != from.place
    (:attic, :cellar) => @wiring.attic_places[to.place] == from.place and @wiring.broken != to.place
  }
}

// A route is the ends that current passes, in order. It may be of any length.
pub spec data Route { ends: [End] }

pub spec fn Circuit.is_path(self, route: Route, from: End, to: End) -> Bool {
  ends = route.ends
  ends.size > 0
    and ends[0] == from
    and ends[ends.size - 1] == to
    and every i in 1..ends.size { @is_step(ends[i - 1], ends[i]) }
}

pub spec fn Circuit.has_path(self, from: End, to: End) -> Bool {
  any route: Route { @is_path(route, from, to) }
}

// Returns the places on the clip's floor where the probe makes the buzzer sound.
pub fn Circuit.buzzing(self, clip: End) -> Group {
  require @has(clip)

  // The buzzer sounds exactly when there's a continuous path from the clip to the probe.
  claim every place in 0..@wiring.count() {
    result.has(place) == @has_path(clip, End { floor: clip.floor, place })
  }

  claim is_in_order(result) and every place in result { 0 <= place < @wiring.count() }

  reached = @reach(clip)
  places(@wiring.count()).filter(place => reached.has(End { floor: clip.floor, place }))
}

// Returns every end, on both floors, that current from `start` gets to.
fn Circuit.reach(self, start: End) -> List<End> {
  require @has(start)
  claim every end: End { result.has(end) == @has_path(start, end) }

  var reached: List<End> = [start]
  var done = 0
  prove @is_path(Route { ends: [start] }, start, start)
  while done < reached.size {
    // All that's reached has a path, and no step leads out from the ends that are done.
    invariant every end in reached { @has(end) and @has_path(start, end) }
    invariant every i in 0..done { @leads_only_to(reached[i], reached) }

    from = reached[done]
    fresh = @neighbors(from).filter(next => not reached.has(next))
    prove every next in fresh { @has_path(start, next) } by {
      path_goes_on(self, start, from, next)
    }

    reached.extend(fresh)
    done += 1
  }

  proof no_path_leaves(self, reached, start)
  reached
}

fn Circuit.neighbors(self, end: End) -> List<End> {
  require @has(end)
  claim every other: End { result.has(other) == @is_step(end, other) }

  var found = List<End>()
  for place in 0..@wiring.count() {
    if @joints(end.floor).joins(end.place, place) { found.push(End { floor: end.floor, place }) }

    (wire, top) = if end.floor == :cellar { (end.place, place) } else { (place, end.place) }
    if @wiring.attic_places[wire] == top and @wiring.broken != wire {
      found.push(End { floor: end.floor.other(), place })
    }
  }

  found
}

spec fn Circuit.leads_only_to(self, from: End, ends: [End]) -> Bool {
  every to: End {
    if @is_step(from, to) { ends.has(to) }
  }
}

proof fn path_goes_on(circuit: Circuit, start: End, from: End, to: End) {
  require circuit.has_path(start, from) and circuit.is_step(from, to)
  claim circuit.has_path(start, to)

  prove every route: Route {
    if circuit.is_path(route, start, from) { circuit.has_path(start, to) }
  } by {
    prove circuit.is_path(Route { ends: route.ends + [to] }, start, to)
  }
}

// If no single step leaves some ends, then no path does.
proof fn no_path_leaves(circuit: Circuit, ends: [End], start: End) {
  require ends.has(start) and every end in ends { circuit.leads_only_to(end, ends) }
  claim every to: End {
    if circuit.has_path(start, to) { ends.has(to) }
  }

  prove every to: End {
    every route: Route {
      if circuit.is_path(route, start, to) { ends.has(to) }
    }
  } by {
    route_stays(circuit, ends, route, start, to)
  }
}

proof fn route_stays(circuit: Circuit, ends: [End], route: Route, start: End, to: End) {
  require ends.has(start) and every end in ends { circuit.leads_only_to(end, ends) }
  claim if circuit.is_path(route, start, to) { ends.has(to) }
  decreases route.ends.size

  last = route.ends.size - 1
  if last > 0 {
    route_stays(circuit, ends, Route { ends: route.ends[..last] }, start, route.ends[last - 1])
  }
}
