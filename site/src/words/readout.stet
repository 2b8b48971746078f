// What the toolbox says: how to use the tool in hand, or what it has just done.
import ../rules/ends { End, names, places, tag_name }
import ../rules/job { Job, Move, Refusal, climbs_per_fuse }
import ../rules/joints { Group, Limit }

pub fn for_iron(job: Job, picked: [End]) -> Text {
  if picked.size >= 2 {
    return "Pick more ends, or solder these {picked.size} together."
  }

  "Pick two or more ends in the {job.floor().name}, then solder them into a bundle."
}

pub fn for_buzzer(job: Job) -> Text {
  "Pick an end in the {job.floor().name}. The buzzer tries it against all the others."
}

pub fn for_tags(job: Job, picked: [End]) -> Text {
  if picked is [end] {
    return "Which end in the {end.floor.other().name} is the same wire as {end.name()}?"
  }

  if job.known_mistakes() is some(count) {
    return "Bang! {count} tags are wrong. Fetching a new fuse took {climbs_per_fuse} climbs."
  }

  if job.tags.pairs.size == job.wires() {
    return "All tagged. If any is wrong, switching on blows a fuse, which costs {climbs_per_fuse} climbs."
  }

  "Pick an end on each floor to tag them as one wire. That takes no climbing."
}

// `buzzing` has the clipped end, and every end that's connected to it.
pub fn after_buzz(clip: End, buzzing: Group, job: Job) -> Text {
  others = buzzing.filter(place => place != clip.place)
  if others.is_empty() {
    return "Silence. Nothing here is connected to {clip.name()}."
  }

  heard = "Bzzz! {clip.name()} is connected to {names(clip.floor, others)}."
  match job.noting(buzzing) {
    :noted | :before_first_climb => heard
    :soldered_here =>
      "{heard} That isn't noted, since some are soldered right here. Snip them first."
  }
}

// `job` is as it was just before the move.
pub fn after_undo(move: Move, job: Job) -> Text { "Undid {name_of(move, job)}." }

fn name_of(move: Move, job: Job) -> Text {
  floor = job.floor()
  row = places(job.wires())
  match move {
    :solder(chosen) => "soldering {names(floor, row.filter(place => chosen.has(place)))}"
    :snip(chosen) => {
      cut = row.filter(place => chosen.has(place) and job.joints(floor).holds(place))
      "snipping {names(floor, cut)}"
    }
    :tag(cellar, attic) => "tagging {tag_name(cellar, attic)}"
    :untag(cellar) =>
      "removing {tag_name(cellar, job.tags.pairs.get(cellar) else panic("it removed a tag"))}"
    :buzz(_) | :climb | :switch_on => panic("only bundles and tags are undone")
  }
}

pub table explain(refusal: Refusal, limit: Limit) -> Str {
  :over_limit   | :pairs_only => "This iron can only join two ends."
  :over_limit   | _           => "There's no clamp left on this floor. Snip a bundle, or add to one."
  :tags_missing | _           => "Tag every wire first."
  :tried_before | _           => "These tags have already blown a fuse."
  :no_such_end  | _           => "This house has no such end."
  :finished     | _           => "This house is already lit."
}
