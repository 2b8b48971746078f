// What the claims about a job mean. Nothing here runs. `follows` is the whole promise about a move,
// and the functions that it's made of come after it.
part of job

// `after` is the job that this move makes of `before`. A refused move changes nothing.
pub spec fn follows(before: Job, move: Move, after: Job) -> Bool {
  if not before.allows(move) { return identical(after, before) }
  fuses = if move == :switch_on and not after.is_lit {
    before.blown + [before.tags]
  } else {
    before.blown[..]
  }

  identical(after.circuit.wiring, before.circuit.wiring)
    and after.limit == before.limit
    and joints_follow(before, move, after)
    and tags_follow(before, move, after)
    and notes_follow(before, move, after)
    and after.floor() == (if move == :climb { before.floor().other() } else { before.floor() })
    and after.climbs() == before.climbs() + before.cost(move)
    and identical(after.blown[..], fuses)
    and after.is_lit == (move == :switch_on and are_right(before.tags, before.circuit.wiring))
}

// These are the moves that a player is entitled to make.
pub spec fn Job.allows(self, move: Move) -> Bool {
  not @is_lit and match move {
    :solder(chosen) => @limit.allows(@joints(@floor()).soldered(chosen, @wires()).bundles)
    :snip(_) | :climb | :untag(_) => true
    :buzz(place) => 0 <= place < @wires()
    :tag(cellar, attic) => 0 <= cellar < @wires() and 0 <= attic < @wires()
    :switch_on => not @blown.has(@tags) and every wire in 0..@wires() { @tags.pairs.has(wire) }
  }
}

// The stairs cost one climb, and wrong tags cost two. All else is free.
pub spec fn Job.cost(self, move: Move) -> Int {
  match move {
    :climb => 1
    :switch_on if not are_right(@tags, @circuit.wiring) => 2
    else => 0
  }
}

pub spec fn Job.can_note(self, place: Int) -> Bool {
  not @trips.is_empty() and is_clean(@circuit, End { floor: @floor(), place })
}

// The latest trip has this end's group, and any other that it has is among those heard `before`.
pub spec fn Job.has_noted(self, before: [Group], place: Int) -> Bool {
  @trips.last() is some(trip)
    and any group in trip.heard { group.has(place) }
    and every group in trip.heard { group.has(place) or before.has(group) }
}

// Only a solder or a snip changes this floor's joints, and the other floor's are out of reach.
pub spec fn joints_follow(before: Job, move: Move, after: Job) -> Bool {
  here = before.floor()
  identical(after.joints(here.other()), before.joints(here.other())) and match move {
    :solder(chosen) => is_soldering(before.joints(here), chosen, before.wires(), after.joints(here))
    :snip(chosen) => is_snipping(before.joints(here), chosen, after.joints(here))
    else => identical(after.joints(here), before.joints(here))
  }
}

// The tags that are judged are those that the player wrote.
pub spec fn tags_follow(before: Job, move: Move, after: Job) -> Bool {
  match move {
    :tag(cellar, attic) => is_tagging(before.tags, cellar, attic, after.tags)
    :untag(cellar) => is_untagging(before.tags, cellar, after.tags)
    else => identical(after.tags, before.tags)
  }
}

// Every trip is counted. After the first, a buzz is noted unless it meets a joint on this floor.
// Nothing else is.
pub spec fn notes_follow(before: Job, move: Move, after: Job) -> Bool {
  count = before.trips.size
  keeps_notes(before.trips, after.trips)
    and after.trips.size == count + Int(move == :climb)
    and match move {
      :buzz(place) if before.can_note(place) =>
        after.has_noted(before.trips[count - 1].heard, place)
      :climb => after.trips[count].heard.is_empty()
      else => identical(after.trips, before.trips)
    }
}

pub spec fn are_right(tags: Tags, wiring: Wiring) -> Bool {
  every wire in 0..wiring.count() { tags.pairs.get(wire) == wiring.attic_places[wire] }
}

// This makes every move once, in order.
pub spec fn Job.replayed(self, moves: [Move]) -> Job {
  last = moves.last() else return self
  @replayed(moves[..moves.size - 1]).after_one(last)
}

// Nothing has been soldered, tagged or noted.
pub spec fn Job.is_untouched(self) -> Bool {
  @trips.is_empty()
    and @tags.pairs.size == 0
    and every floor: Floor { @joints(floor).bundles.size == 0 }
}

// The notes leave each number just one letter.
pub spec fn Job.is_settled(self) -> Bool {
  every first: Wiring {
    every second: Wiring {
      if fits(first, @wires(), @has_break(), @trips)
          and fits(second, @wires(), @has_break(), @trips) {
        every cellar in 0..@wires() { first.attic_places[cellar] == second.attic_places[cellar] }
      }
    }
  }
}
