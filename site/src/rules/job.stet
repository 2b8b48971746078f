// One attempt at one house. The player and the electrician both play by these moves, and since the
// circuit is private, neither can see the wiring except through the buzzer and the main switch.
import json { Json }
import ./circuit { Circuit }
import ./deduction/notes { Notes, fits }
import ./ends { End, Floor, places }
import ./hearing { clean_buzz_finds_group, is_clean }
import ./joints { Group, Joints, Limit, are_in_row, is_snipping, is_soldering }
import ./tags { Tags, is_tying, is_untying }
import ./trips { Trip, keeps_notes, true_groups_never_overlap }
import ./wiring { Wiring }

// A spare fuse is a flight of stairs away, and a flight back.
pub const climbs_per_fuse = 2

// The places to solder, snip or buzz are on the floor where the player stands.
pub type Move =
  | solder(Group)
  | snip(Group)
  | buzz(Int)
  | climb
  | tag(cellar: Int, attic: Int)
  | untag(cellar: Int)
  | switch_on

pub Move is Json

pub type Refusal = finished | no_such_end | over_limit | tags_missing | tried_before

pub type Job {
  circuit: Circuit,
  pub readonly limit: Limit,
  pub readonly trips: List<Trip> = [],
  pub readonly tags: Tags = Tags(),
  // Each of these sets of tags has blown a fuse.
  pub readonly blown: List<Tags> = [],
  pub readonly is_lit: Bool = false,
}
  claim @limit.allows(@circuit.cellar.bundles) and @limit.allows(@circuit.attic.bundles)
  claim are_in_row(@circuit.cellar.bundles, @circuit.wiring.count())
  claim are_in_row(@circuit.attic.bundles, @circuit.wiring.count())
  // A house is never lit while a tag is wrong or missing.
  claim if @is_lit { are_right(@tags, @circuit.wiring) }
  // Nobody is ever charged a fuse for a right answer.
  claim every tags in @blown { not are_right(tags, @circuit.wiring) }
  // All that's in the notebook is true, and nothing is ever rubbed out.
  claim every trip in @trips { trip.is_true_of(@circuit.wiring) }
  claim every method { keeps_notes(old @trips, @trips) }
  // The latest trip shows the other floor's joints as they still are.
  claim if @trips.last() is some(trip) {
    trip.from == (if @trips.size % 2 == 1 { :cellar } else { :attic })
      and @circuit.joints(trip.from).are_shown_by(trip.soldered, @circuit.wiring.count())
  }
  // Nothing takes back a climb, or forgets a blown fuse.
  claim every method { @climbs() >= old @climbs() }
  claim every method {
    @blown.size >= old @blown.size and identical(@blown[..old @blown.size], (old @blown)[..])
  }

pub spec fn are_right(tags: Tags, wiring: Wiring) -> Bool {
  every wire in 0..wiring.count() { tags.pairs.get(wire) == wiring.attic_places[wire] }
}

pub fn Job.new(wiring: Wiring, limit: Limit) -> Job {
  claim identical(result.circuit.wiring, wiring) and result.limit == limit
  claim result.climbs() == 0 and result.floor() == :cellar and not result.is_lit
  claim result.is_untouched()

  Job { circuit: Circuit { wiring }, limit }
}

pub fn Job.wires(self) -> Size { @circuit.wiring.count() }

pub fn Job.has_break(self) -> Bool { @circuit.wiring.broken is not none }

// Which wire was broken stays a secret until the house is lit.
pub fn Job.spliced_wire(self) -> Int? {
  if @is_lit { @circuit.wiring.broken } else { none }
}

pub fn Job.notes(self) -> Notes {
  claim identical(result.trips, @trips)
    and result.wires == @wires()
    and result.has_break == @has_break()

  // The true wiring always fits, so nothing that's true is ever ruled out.
  claim result.fit(@circuit.wiring)

  Notes(@wires(), @has_break(), @trips)
}

// The notes leave each number just one letter.
pub spec fn Job.is_settled(self) -> Bool {
  every first: Wiring {
    every second: Wiring {
      if fits(first, @wires(), @has_break(), @trips)
          and fits(second, @wires(), @has_break(), @trips) {
        every cellar in 0..@wires() { first.attic_places[cellar] == second.attic_places[cellar] }
      }
    }
  }
}

pub fn Job.floor(self) -> Floor {
  if @trips.size % 2 == 0 { :cellar } else { :attic }
}

pub fn Job.climbs(self) -> Int { @trips.size + climbs_per_fuse * @blown.size }

pub fn Job.joints(self, floor: Floor) -> read Joints { @circuit.joints(floor) }

// Returns the places on this floor that buzz while the clip is on `place`, which is among them.
pub fn Job.buzzing(self, place: Int) -> Group {
  require 0 <= place < @wires()
  claim every probe in 0..@wires() {
    result.has(probe)
      == @circuit.has_path(End { floor: @floor(), place }, End { floor: @floor(), place: probe })
  }

  @circuit.buzzing(End { floor: @floor(), place })
}

// Returns how many tags are wrong, but only if they've already cost a fuse.
pub fn Job.known_mistakes(self) -> Int? {
  claim (result is not none) == @blown.has(@tags)

  if @blown.has(@tags) { @mistakes() } else { none }
}

fn Job.mistakes(self) -> Int {
  places(@wires()).count(wire => @tags.pairs.get(wire) != @circuit.wiring.attic_places[wire])
}

// These are the moves that a player is entitled to make.
pub spec fn Job.allows(self, move: Move) -> Bool {
  not @is_lit and match move {
    :solder(chosen) => @limit.allows(@joints(@floor()).soldered(chosen, @wires()).bundles)
    :snip(_) | :climb | :untag(_) => true
    :buzz(place) => 0 <= place < @wires()
    :tag(cellar, attic) => 0 <= cellar < @wires() and 0 <= attic < @wires()
    :switch_on => not @blown.has(@tags) and every wire in 0..@wires() { @tags.pairs.has(wire) }
  }
}

// The stairs cost one climb, and wrong tags cost two. All else is free.
pub spec fn Job.cost(self, move: Move) -> Int {
  match move {
    :climb => 1
    :switch_on if not are_right(@tags, @circuit.wiring) => 2
    else => 0
  }
}

pub spec fn Job.can_note(self, place: Int) -> Bool {
  not @trips.is_empty() and is_clean(@circuit, End { floor: @floor(), place })
}

// The latest trip has this end's group, and any other that it has is among those heard `before`.
pub spec fn Job.has_noted(self, before: [Group], place: Int) -> Bool {
  @trips.last() is some(trip)
    and any group in trip.heard { group.has(place) }
    and every group in trip.heard { group.has(place) or before.has(group) }
}

// Only a solder or a snip changes this floor's joints, and the other floor's are out of reach.
pub spec fn joints_follow(before: Job, move: Move, after: Job) -> Bool {
  here = before.floor()
  identical(after.joints(here.other()), before.joints(here.other())) and match move {
    :solder(chosen) => is_soldering(before.joints(here), chosen, before.wires(), after.joints(here))
    :snip(chosen) => is_snipping(before.joints(here), chosen, after.joints(here))
    else => identical(after.joints(here), before.joints(here))
  }
}

// The tags that are judged are those that the player wrote.
pub spec fn tags_follow(before: Job, move: Move, after: Job) -> Bool {
  match move {
    :tag(cellar, attic) => is_tying(before.tags, cellar, attic, after.tags)
    :untag(cellar) => is_untying(before.tags, cellar, after.tags)
    else => identical(after.tags, before.tags)
  }
}

// Every trip is counted. After the first, a buzz is noted unless it meets a joint on this floor.
// Nothing else is.
pub spec fn notes_follow(before: Job, move: Move, after: Job) -> Bool {
  count = before.trips.size
  keeps_notes(before.trips, after.trips)
    and after.trips.size == count + Int(move == :climb)
    and match move {
      :buzz(place) if before.can_note(place) =>
        after.has_noted(before.trips[count - 1].heard, place)
      :climb => after.trips[count].heard.is_empty()
      else => identical(after.trips, before.trips)
    }
}

// `after` is the job that this move makes of `before`. A refused move changes nothing.
pub spec fn follows(before: Job, move: Move, after: Job) -> Bool {
  if not before.allows(move) { return identical(after, before) }
  fuses = if move == :switch_on and not after.is_lit {
    before.blown + [before.tags]
  } else {
    before.blown[..]
  }

  identical(after.circuit.wiring, before.circuit.wiring)
    and after.limit == before.limit
    and joints_follow(before, move, after)
    and tags_follow(before, move, after)
    and notes_follow(before, move, after)
    and after.climbs() == before.climbs() + before.cost(move)
    and identical(after.blown[..], fuses)
    and after.is_lit == (move == :switch_on and are_right(before.tags, before.circuit.wiring))
}

// Nothing has been soldered, tagged or noted.
pub spec fn Job.is_untouched(self) -> Bool {
  @trips.is_empty()
    and @tags.pairs.size == 0
    and every floor: Floor { @joints(floor).bundles.size == 0 }
}

pub fn Job.apply(edit self, move: Move) {
  claim succeeds == (old self).allows(move)
  claim if fails { identical(self, old self) }
  claim identical(@circuit.wiring, old @circuit.wiring) and @limit == old @limit
  claim if succeeds { joints_follow(old self, move, self) }
  claim if succeeds { tags_follow(old self, move, self) }
  claim if succeeds { notes_follow(old self, move, self) }
  claim @floor() == if succeeds and move == :climb { old @floor().other() } else { old @floor() }

  // Each move is charged in full, and wrong tags are remembered.
  claim if succeeds { @climbs() == old @climbs() + old @cost(move) }
  claim if succeeds and move == :switch_on and not @is_lit {
    identical(@blown[@blown.size - 1], @tags)
  }

  // Only the switch judges the tags.
  claim if move == :switch_on { @is_lit == are_right(old @tags, @circuit.wiring) }
  claim if move != :switch_on { @is_lit == old @is_lit }

  if @is_lit { fail Refusal.finished }
  match move {
    :solder(chosen) => @refit(@joints(@floor()).soldered(chosen, @wires()))
    :snip(chosen) => @refit(@joints(@floor()).snipped(chosen))
    :buzz(place) => @note_buzz(@existing(place))
    :climb => @trips.push(Trip { from: @floor(), soldered: @joints(@floor()).groups(@wires()) })
    :tag(cellar, attic) => @tags.tie(@existing(cellar), @existing(attic))
    :untag(cellar) => @tags.untie(cellar)
    :switch_on => @switch_on()
  }
}

// Returns the job after one move, or as it was if the move is refused.
pub fn Job.after_one(take self, move: Move) -> Job {
  claim follows(old self, move, result)

  @apply(move) catch _ { return self }
  self
}

// This makes every move once, in order.
pub spec fn Job.replayed(self, moves: [Move]) -> Job {
  last = moves.last() else return self
  @replayed(moves[..moves.size - 1]).after_one(last)
}

// Returns the job after these moves, leaving out any that are refused.
pub fn Job.after(self, moves: [Move]) -> Job {
  claim identical(result.circuit.wiring, @circuit.wiring) and result.limit == @limit
  claim identical(result, @replayed(moves))

  var job = self
  for move in moves { job = job.after_one(move) }

  job
}

fn Job.existing(self, place: Int) -> Int {
  if not (0 <= place < @wires()) { fail Refusal.no_such_end }
  place
}

fn Job.refit(edit self, take joints: Joints) {
  proved require are_in_row(joints.bundles, @wires())

  if not @limit.allows(joints.bundles) { fail Refusal.over_limit }
  @circuit.joints(@floor()) = joints
}

// A buzz that runs through a joint on this floor is left out of the notebook, since it doesn't
// show how the other floor was bundled.
fn Job.note_buzz(edit self, place: Int) {
  claim identical(self, Job { ..old self, trips: @trips }) and @trips.size == old @trips.size
  claim if @can_note(place) {
    @has_noted((old @trips)[@trips.size - 1].heard, place)
  } else {
    identical(@trips, old @trips)
  }

  group = @buzzing(place)
  if @trips.is_empty() or group.any(other => @joints(@floor()).holds(other)) { return }

  spec trip = @trips[@trips.size - 1]
  proof clean_buzz_finds_group(@circuit, End { floor: @floor(), place }, trip.soldered, group)
  proof true_groups_never_overlap(trip, @circuit.wiring, group)

  edit heard = @trips[@trips.size - 1].heard
  if not heard.has(group) { heard.push(group) }
}

fn Job.switch_on(edit self) {
  require not @is_lit
  claim @is_lit == are_right(@tags, @circuit.wiring)

  if not places(@wires()).all(wire => @tags.pairs.has(wire)) { fail Refusal.tags_missing }
  if @blown.has(@tags) { fail Refusal.tried_before }
  if @mistakes() == 0 { @is_lit = true } else { @blown.push(@tags) }
}
