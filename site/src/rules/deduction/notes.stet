// All the evidence that a player has, and what it means for an answer to fit it.
import ../hearing { is_linked_group }
import ../trips { Trip }
import ../wiring { Wiring }

// This has nothing of the hidden wiring, nor any tag or fuse.
pub data Notes { wires: Size, has_break: Bool, trips: List<Trip> }

// An answer fits if it would have given every heard group.
pub spec fn Notes.fit(self, answer: Wiring) -> Bool {
  answer.count() == @wires and (answer.broken is not none) == @has_break and every trip in @trips {
    every group in trip.heard {
      is_linked_group(answer, trip.soldered, trip.from.other(), group)
    }
  }
}
