// What the page says as the electrician works.
import ../rules/ends { names }
import ../rules/job { Job, Move }

// `job` is as the move left it.
pub fn describe(move: Move, job: Job) -> Text {
  floor = job.floor()
  match move {
    :solder(bundle) => "She solders {names(floor, bundle)} together."
    :snip(_) => "She snips her old joints, so as to hear only the {floor.other().name}'s."
    :buzz(place) if job.buzzing(place).size == 1 => "{names(floor, [place])} is silent."
    :buzz(place) => "{names(floor, job.buzzing(place))} buzz together."
    :climb => "Climb {job.climbs()} takes her to the {floor.name}."
    :tag(cellar, attic) =>
      "By her notes, {names(:cellar, [cellar])} can only be {names(:attic, [attic])}."
    :untag(cellar) => "She takes the tag off {names(:cellar, [cellar])}."
    :switch_on => "She switches on, and the house is lit in {job.climbs()} climbs."
  }
}
