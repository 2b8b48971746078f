import random
import ../rules/houses { House, Seed }
import ../rules/job { Move }
import ../rules/trips { Trip }
import ../views/layout

type Place = Int where 0 <= it < 6

// These are what a newcomer might do unbidden, or else they do as they're told.
type Whim = solder(Place, Place) | snip(Place) | buzz(Place) | climb | obey
type Whims = List<Whim> where it.size <= 12

fn advice_on_page(job: Job) -> Text { advice(job, layout.left_off(job.trips)) }

// Returns the places of the ends on this floor that these words name.
fn named_in(words: Str, job: Job) -> Group {
  said = words.replace(",", "").split(' ').list()
  places(6).filter(place => said.has(End { floor: job.floor(), place }.name()))
}

// Returns the moves that the coach asks for, going only by its words.
fn obedient_moves(job: Job) -> List<Move> {
  words = advice_on_page(job)
  if words.contains("Snip them all") { return [:snip(places(6))] }
  if words.contains("Press its knot") { return [:snip(named_in(words, job))] }
  if words.contains("Buzz each end") { return places(6).map(place => Move.buzz(place)) }
  if words.cut_text(" together, and then ") is (first, some(second)) {
    return [:solder(named_in(first, job)), :solder(named_in(second.cut('.').0, job))]
  }

  if words.contains("into bundles of different sizes") {
    return [:solder([1, 2]), :solder([3, 4, 5]), :climb]
  }

  if words.contains("Climb up") or words.contains("Take the stairs") { return [:climb] }
  []
}

fn marks(trips: [Trip], end: End) -> List<Size?> {
  trips.filter(trip => trip.unheard() == 0).map(trip => trip.group_of(end)?.size)
}

test "however far a player strays, obeying the coach lights the house" (seed: Seed, whims: Whims) {
  var job = House.cottage.job(seed)
  for whim in whims {
    moves: List<Move> = match whim {
      :solder(a, b) => [:solder([a, b])]
      :snip(place) => [:snip([place])]
      :buzz(place) => [:buzz(place)]
      :climb => [:climb]
      :obey => obedient_moves(job)
    }

    job = job.after(moves)
  }

  climbs_astray = job.climbs()
  for _ in 0..20 { job = job.after(obedient_moves(job)) }
  expect advice_on_page(job).contains("switch on") and job.climbs() <= climbs_astray + 3

  for cellar in 0..6 {
    for attic in 0..6 {
      below = marks(job.trips, End { floor: :cellar, place: cellar })
      if below == marks(job.trips, End { floor: :attic, place: attic }) {
        job.apply(:tag(cellar, attic))
      }
    }
  }

  expect job.after([:switch_on]).is_lit
}

// On each visit the player obeys, strays or only climbs on. They tire as they go, so that their
// best notes are often old ones. After the last visit, they obey until it's time to tag.
pub fn wandering_moves(edit rng: random.Rng, seed: Seed, visits: Int) -> List<Move> {
  start = House.cottage.job(seed)
  var moves = List<Move>()
  for visit in 0..visits {
    match rng.below(2 + visit) {
      0 => while start.after(moves).trips.size == visit {
        asked = obedient_moves(start.after(moves))
        moves.extend(if asked.is_empty() { [Move.climb] } else { asked })
      }
      1 => {
        moves.push(:snip(places(6)))
        for _ in 0..rng.below(9) { moves.push(:buzz(rng.below(6))) }
        for _ in 0..rng.below(4) { moves.push(:solder([rng.below(6), rng.below(6)])) }
        moves.push(:climb)
      }
      else => moves.push(:climb)
    }
  }

  for _ in 0..20 { moves.extend(obedient_moves(start.after(moves))) }
  moves
}

fn tell_wires_apart(trips: [Trip]) -> Bool {
  Set.of(places(6).map(place => marks(trips, End { floor: :cellar, place }))).size == 6
}

test "the coach sends a player to the notebook just when the last five trips leave wires alike" {
  for number in 0..300 {
    var rng = random.new(number)
    seed = rng.below(200)
    job = House.cottage.job(seed).after(wandering_moves(edit rng, seed, number % 15))
    on_house = job.trips[max(0, job.trips.size - 5)..]
    expect advice_on_page(job).contains("switch on") and tell_wires_apart(job.trips)
    expect advice_on_page(job).contains("notebook") == not tell_wires_apart(on_house)
  }
}
