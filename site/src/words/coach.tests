import ../rules/houses { House, Seed }
import ../rules/job { Move }

type Place = Int where 0 <= it < 6

// These are what a newcomer might do unbidden, or else they do as they're told.
type Whim = solder(Place, Place) | snip(Place) | buzz(Place) | climb | obey
type Whims = List<Whim> where it.size <= 12

// Returns the places of the ends on this floor that these words name.
fn named_in(words: Str, job: Job) -> Group {
  said = words.replace(",", "").split(' ').list()
  places(6).filter(place => said.has(End { floor: job.floor(), place }.name()))
}

// Returns the moves that the coach asks for, going only by its words.
fn obedient_moves(job: Job) -> List<Move> {
  words = advice(job)
  if words.contains("Snip them all") { return [:snip(places(6))] }
  if words.contains("Press its knot") { return [:snip(named_in(words, job))] }
  if words.contains("Buzz each end") { return places(6).map(place => Move.buzz(place)) }
  if words.cut_text(" together, and then ") is (first, some(second)) {
    return [:solder(named_in(first, job)), :solder(named_in(second.cut('.').0, job))]
  }

  if words.contains("into bundles of different sizes") {
    return [:solder([1, 2]), :solder([3, 4, 5]), :climb]
  }

  if words.contains("Climb up") or words.contains("Take the stairs") { return [:climb] }
  []
}

fn marks(job: Job, end: End) -> List<Size?> {
  job.trips.filter(trip => trip.unheard() == 0).map(trip => trip.group_of(end)?.size)
}

test "however far a player strays, obeying the coach lights the house" (seed: Seed, whims: Whims) {
  var job = House.cottage.job(seed)
  for whim in whims {
    moves: List<Move> = match whim {
      :solder(a, b) => [:solder([a, b])]
      :snip(place) => [:snip([place])]
      :buzz(place) => [:buzz(place)]
      :climb => [:climb]
      :obey => obedient_moves(job)
    }

    job = job.after(moves)
  }

  climbs_astray = job.climbs()
  for _ in 0..20 { job = job.after(obedient_moves(job)) }
  expect advice(job).contains("Take the tags") and job.climbs() <= climbs_astray + 3

  for cellar in 0..6 {
    for attic in 0..6 {
      below = marks(job, End { floor: :cellar, place: cellar })
      if below == marks(job, End { floor: :attic, place: attic }) { job.apply(:tag(cellar, attic)) }
    }
  }

  expect job.after([:switch_on]).is_lit
}
