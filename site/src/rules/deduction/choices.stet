// Where a search for an answer has got to.
import ./end_set { EndSet, each_needs_its_own, widest_row }

// `open` has the cellar ends that have no attic end yet, and `options` has those that each may
// take.
pub data Choices { open: EndSet, options: List<EndSet> }

// `to` has the attic place that each cellar end runs to.
pub spec data Runs { to: List<Int> }

// Each open end runs to one of its options, and no two to the same one.
pub spec fn Choices.allow(self, runs: Runs) -> Bool {
  runs.to.size == @options.size and every a in 0..@options.size {
    if @open.has(a) {
      0 <= runs.to[a] < @options.size
        and @options[a].has(runs.to[a])
        and every b in 0..@options.size {
          if b != a and @open.has(b) { runs.to[a] != runs.to[b] }
        }
    }
  }
}

// Whether some open ends have fewer options between them than they need.
pub fn Choices.is_crowded(self) -> Bool {
  claim every runs: Runs {
    if @allow(runs) { not result }
  }

  crowd = find_crowd(self).within(@open).within(EndSet.row(@options.size))
  var room = EndSet()
  for cellar, options in @options {
    invariant every done in 0..cellar {
      every attic: Int {
        if crowd.has(done) and @options[done].has(attic) { room.has(attic) }
      }
    }

    if crowd.has(cellar) { room = room.plus(options) }
  }

  prove every runs: Runs {
    if @allow(runs) { crowd.size() <= room.size() }
  } by {
    each_needs_its_own(crowd, room, runs.to)
  }

  room.size() < crowd.size()
}

// `holders` has the cellar end that holds each attic end that's `taken`.
data Matching { taken: EndSet, holders: List<Int> }

// Gives each open end an option of its own, and returns those that are in each other's way if it
// can't. Its answer is checked, so a mistake here could only make the search slower.
fn find_crowd(choices: Choices) -> EndSet {
  var matching = Matching { taken: EndSet(), holders: List.filled(widest_row, 0) }
  for cellar in 0..choices.options.size {
    var asked = EndSet()
    if choices.open.has(cellar) and not matching.seat(cellar, choices, edit asked) { return asked }
  }

  EndSet()
}

// Finds this end a free option, or one whose holder can move. No end is asked to move twice.
fn Matching.seat(edit self, cellar: Int, choices: Choices, edit asked: EndSet) -> Bool {
  asked = asked.plus(EndSet.only(cellar))
  options = choices.options[cellar]
  if options.minus(@taken).first() is some(attic) {
    @taken = @taken.plus(EndSet.only(attic))
    @holders[attic] = cellar
    return true
  }

  for attic in 0..widest_row {
    holder = @holders[attic]
    if options.has(attic) and not asked.has(holder) and @seat(holder, choices, edit asked) {
      @holders[attic] = cellar
      return true
    }
  }

  false
}
