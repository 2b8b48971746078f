// The buzzer has two leads. Its clip stays on one end, while its probe runs along the row.
import ../rules/ends { End }
import ../rules/job { Job }
import ../rules/joints { Group }
import ./sound

// `buzzing` has the clipped end, and every end on its floor that's connected to it.
pub data Reading { clip: End, buzzing: Group }

pub var reading: Reading? = none
var probe: Int? = none

pub action sweep(job: Job, place: Int) {
  restart if running

  floor = job.floor()
  @reading = Reading { clip: End { floor, place }, buzzing: job.buzzing(place) }
  for other in 0..job.wires() {
    @probe = other
    sounds = has_buzzed(End { floor, place: other })
    if sounds { sound.buzz() }
    await sleep(if sounds { 110ms } else { 22ms })
  }

  @probe = none
}

pub fn put_away() {
  sweep.stop()
  @reading = none
  @probe = none
}

pub fn is_clipped(end: End) -> Bool { @reading?.clip == end }

pub fn is_probed(end: End) -> Bool { @reading?.clip.floor == end.floor and @probe == end.place }

// Both the sound and the glow go by this, so they can't disagree.
pub fn has_buzzed(end: End) -> Bool {
  Reading { clip, buzzing } = @reading else return false
  end != clip
    and end.floor == clip.floor
    and buzzing.has(end.place)
    and end.place <= (@probe else end.place)
}
