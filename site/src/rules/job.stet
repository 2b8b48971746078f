// One attempt at one house. The player and the electrician both play by these moves, and since the
// circuit is private, neither can see the wiring except through the buzzer and the main switch.
import json { Json }
import ./circuit { Circuit }
import ./deduction/notes { Notes, fits }
import ./ends { End, Floor, places }
import ./hearing { clean_buzz_finds_group, is_clean }
import ./joints { Group, Joints, Limit, are_in_row, is_snipping, is_soldering }
import ./tags { Tags, is_tagging, is_untagging }
import ./trips { Trip, keeps_notes, true_groups_never_overlap }
import ./wiring { Wiring }

part job_specs

// A spare fuse is a flight of stairs away, and a flight back.
pub const climbs_per_fuse = 2

// The places to solder, snip or buzz are on the floor where the player stands.
pub type Move =
  | solder(Group)
  | snip(Group)
  | buzz(Int)
  | climb
  | tag(cellar: Int, attic: Int)
  | untag(cellar: Int)
  | switch_on

pub Move is Json

pub type Refusal = finished | no_such_end | over_limit | tags_missing | tried_before

// Whether a buzz goes in the notebook, or else why not.
pub type Noting = noted | before_first_climb | soldered_here

pub type Job {
  circuit: Circuit,
  pub readonly limit: Limit,
  pub readonly trips: List<Trip> = [],
  pub readonly tags: Tags = Tags(),
  // Each of these sets of tags has blown a fuse.
  pub readonly blown: List<Tags> = [],
  pub readonly is_lit: Bool = false,
}
  claim @limit.allows(@circuit.cellar.bundles) and @limit.allows(@circuit.attic.bundles)
  claim are_in_row(@circuit.cellar.bundles, @circuit.wiring.count())
  claim are_in_row(@circuit.attic.bundles, @circuit.wiring.count())
  // A house is never lit while a tag is wrong or missing.
  claim if @is_lit { are_right(@tags, @circuit.wiring) }
  // Nobody is ever charged a fuse for a right answer.
  claim every tags in @blown { not are_right(tags, @circuit.wiring) }
  // All that's in the notebook is true, and nothing is ever rubbed out.
  claim every trip in @trips { trip.is_true_of(@circuit.wiring) }
  claim every method { keeps_notes(old @trips, @trips) }
  // The latest trip shows the other floor's joints as they still are.
  claim if @trips.last() is some(trip) {
    trip.from == (if @trips.size % 2 == 1 { :cellar } else { :attic })
      and @circuit.joints(trip.from).are_shown_by(trip.soldered, @circuit.wiring.count())
  }
  // Nothing takes back a climb, or forgets a blown fuse.
  claim every method { @climbs() >= old @climbs() }
  claim every method {
    @blown.size >= old @blown.size and identical(@blown[..old @blown.size], (old @blown)[..])
  }

pub fn Job.new(wiring: Wiring, limit: Limit) -> Job {
  claim identical(result.circuit.wiring, wiring) and result.limit == limit
  claim result.climbs() == 0 and result.floor() == :cellar and not result.is_lit
  claim result.is_untouched()

  Job { circuit: Circuit { wiring }, limit }
}

pub fn Job.wires(self) -> Size { @circuit.wiring.count() }

pub fn Job.has_break(self) -> Bool { @circuit.wiring.broken is not none }

// Which wire was broken stays a secret until the house is lit.
pub fn Job.spliced_wire(self) -> Int? {
  if @is_lit { @circuit.wiring.broken } else { none }
}

pub fn Job.notes(self) -> Notes {
  claim identical(result.trips, @trips)
    and result.wires == @wires()
    and result.has_break == @has_break()

  // The true wiring always fits, so nothing that's true is ever ruled out.
  claim result.fit(@circuit.wiring)

  Notes(@wires(), @has_break(), @trips)
}

pub fn Job.floor(self) -> Floor {
  if @trips.size % 2 == 0 { :cellar } else { :attic }
}

pub fn Job.climbs(self) -> Int { @trips.size + climbs_per_fuse * @blown.size }

pub fn Job.joints(self, floor: Floor) -> read Joints { @circuit.joints(floor) }

// Returns the places on this floor that buzz while the clip is on `place`, which is among them.
pub fn Job.buzzing(self, place: Int) -> Group {
  require 0 <= place < @wires()
  claim every probe in 0..@wires() {
    result.has(probe)
      == @circuit.has_path(End { floor: @floor(), place }, End { floor: @floor(), place: probe })
  }

  @circuit.buzzing(End { floor: @floor(), place })
}

// Decides on a buzz that reached these places. One that runs through a joint on this floor is left
// out of the notebook, since it doesn't show how the other floor was bundled.
pub fn Job.noting(self, buzzing: Group) -> Noting {
  if @trips.is_empty() { return :before_first_climb }
  if buzzing.any(place => @joints(@floor()).holds(place)) { :soldered_here } else { :noted }
}

// Returns how many tags are wrong, but only if they've already cost a fuse.
pub fn Job.known_mistakes(self) -> Int? {
  claim (result is not none) == @blown.has(@tags)

  if @blown.has(@tags) { @mistakes() } else { none }
}

fn Job.mistakes(self) -> Int {
  places(@wires()).count(wire => @tags.pairs.get(wire) != @circuit.wiring.attic_places[wire])
}

pub fn Job.apply(edit self, move: Move) {
  // This is the promise: the move does just what the rules say, and fails just when they refuse it.
  claim follows(old self, move, self)
  claim succeeds == (old self).allows(move)

  // The promise would allow a rule that refused the right tags, and this doesn't.
  claim if move == :switch_on { @is_lit == are_right(old @tags, @circuit.wiring) }

  if @is_lit { fail Refusal.finished }
  match move {
    :solder(chosen) => @refit(@joints(@floor()).soldered(chosen, @wires()))
    :snip(chosen) => @refit(@joints(@floor()).snipped(chosen))
    :buzz(place) => @note_buzz(@existing(place))
    :climb => @trips.push(Trip { from: @floor(), soldered: @joints(@floor()).groups(@wires()) })
    :tag(cellar, attic) => @tags.write(@existing(cellar), @existing(attic))
    :untag(cellar) => @tags.remove(cellar)
    :switch_on => @switch_on()
  }
}

// Returns the job after one move, or as it was if the move is refused.
pub fn Job.after_one(take self, move: Move) -> Job {
  claim follows(old self, move, result)

  @apply(move) catch _ { return self }
  self
}

// Returns the job after these moves, leaving out any that are refused.
pub fn Job.after(self, moves: [Move]) -> Job {
  claim identical(result.circuit.wiring, @circuit.wiring) and result.limit == @limit
  claim identical(result, @replayed(moves))

  var job = self
  for move in moves { job = job.after_one(move) }

  job
}

fn Job.existing(self, place: Int) -> Int {
  if not (0 <= place < @wires()) { fail Refusal.no_such_end }
  place
}

fn Job.refit(edit self, take joints: Joints) {
  proved require are_in_row(joints.bundles, @wires())

  if not @limit.allows(joints.bundles) { fail Refusal.over_limit }
  @circuit.joints(@floor()) = joints
}

fn Job.note_buzz(edit self, place: Int) {
  claim identical(self, Job { ..old self, trips: @trips }) and @trips.size == old @trips.size
  claim if @can_note(place) {
    @has_noted((old @trips)[@trips.size - 1].heard, place)
  } else {
    identical(@trips, old @trips)
  }

  group = @buzzing(place)
  if @noting(group) != :noted { return }

  spec trip = @trips[@trips.size - 1]
  proof clean_buzz_finds_group(@circuit, End { floor: @floor(), place }, trip.soldered, group)
  proof true_groups_never_overlap(trip, @circuit.wiring, group)

  edit heard = @trips[@trips.size - 1].heard
  if not heard.has(group) { heard.push(group) }
}

fn Job.switch_on(edit self) {
  require not @is_lit
  claim @is_lit == are_right(@tags, @circuit.wiring)

  if not places(@wires()).all(wire => @tags.pairs.has(wire)) { fail Refusal.tags_missing }
  if @blown.has(@tags) { fail Refusal.tried_before }
  if @mistakes() == 0 { @is_lit = true } else { @blown.push(@tags) }
}
