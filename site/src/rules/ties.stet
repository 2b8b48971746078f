// A tie is a line that joins the marks of one group, where its size alone doesn't pick them out.
// It goes by one row's groups and nothing else, so it can't hint at a match on the other floor.
import ./joints { Group }

// Lanes are counted from the marks outward.
pub data Tie { group: Group, lane: Int }

// A loose or silent end is plainly by itself, however many others there are.
pub fn has_lookalike(group: Group, row: [Group]) -> Bool {
  group.size >= 2 and row.any(other => other != group and other.size == group.size)
}

// No end of one group is among the other's, so their ties can share a lane without touching.
fn are_clear(a: Group, b: Group) -> Bool {
  a.all(left => b.all(right => left < right)) or b.all(left => a.all(right => left < right))
}

pub fn ties(row: [Group]) -> List<Tie> {
  // Groups that could be mistaken for each other are tied, and a tie joins just one group's marks.
  claim every a in row {
    every b in row {
      if a != b and a.size == b.size >= 2 {
        any tie in result { tie.group == a }
      }
    }
  }

  claim every tie in result { row.has(tie.group) }

  // A tie never runs over an end of another in its lane, which would seem to join the two.
  claim every i, first in result {
    every j, second in result {
      if i != j and first.lane == second.lane {
        every place in first.group {
          second.group.all(other => other < place) or second.group.all(other => other > place)
        }
      }
    }
  }

  // The shorter ties go nearer the marks, so that fewer cross.
  alike = row
    .filter(group => has_lookalike(group, row))
    .sorted_by(group => (group[group.size - 1] - group[0], group[0]))
  var placed = List<Tie>()
  for done, group in alike {
    invariant placed.size == done and every index in 0..done { placed[index].group == alike[index] }

    var lane = 0
    while placed.any(tie => tie.lane == lane and not are_clear(tie.group, group)) { lane += 1 }
    placed.push(Tie { group, lane })
  }

  placed
}

expect ties([[0], [1], [2, 4], [3, 5, 6]]).is_empty()

expect ties([[0, 3], [1, 2], [4, 5]]).map(tie => (tie.group[0], tie.lane))
  == [(1, 0), (4, 0), (0, 1)]
