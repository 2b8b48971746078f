// What the check says about the notes.
import ../rules/deduction/findings { Findings }
import ../rules/deduction/objections { Objection }
import ../rules/ends { End, Floor, names, places, tag_name }

pub fn tally(found: Findings, is_hers: Bool) -> Text {
  "{if is_hers { "Her" } else { "Your" }} notes settle {found.settled()} of {found.wires()} wires."
}

// Each floor's ends are in their own order, so this doesn't tell which goes with which.
pub fn settled_ends(found: Findings) -> Text {
  lists = Floor.all.map(floor => {
    settled = places(found.wires()).filter(place => found.is_settled(End { floor, place }))
    "{names(floor, settled)} in the {floor.name}"
  })

  "Settled: {lists.join(", and ")}."
}

pub fn partners(found: Findings, end: End) -> Text {
  choices = found.partners(end)
  verb = if choices.size == 1 { "can only be" } else { "could be" }
  "{end.name()} {verb} {one_of(end.floor.other(), choices, found.wires())}."
}

pub fn broken_ends(found: Findings) -> Text {
  lists = Floor.all.map(floor => {
    suspects = places(found.wires()).filter(place => found.could_be_broken(End { floor, place }))
    verb = if suspects.size == 1 { "is" } else { "could be" }
    "{verb} {one_of(floor, suspects, found.wires())} in the {floor.name}"
  })

  "The broken wire {lists.join(", and ")}."
}

pub fn explain(objection: Objection) -> Text {
  :ruled_out(cellar, attic, trip) = objection else return "These tags can't all be right."
  tag = tag_name(cellar, attic)
  if trip is some(index) {
    "Trip {index + 1} rules out {tag}."
  } else {
    "The trips together rule out {tag}."
  }
}

fn one_of(floor: Floor, choices: [Int], wires: Size) -> Text {
  if choices.size == wires { "any end" } else { names(floor, choices, conjunction: "or") }
}
