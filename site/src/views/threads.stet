// Each tag is a thread through the rooms, from its cellar end to its attic end.
import ../rules/ends { End }
import ../rules/job { Job }
import ../state/bench
import ./layout
import ./rooms { height }

pub view Threads(job: Job) {
  for cellar, attic in job.tags.pairs {
    (from, to) = (layout.end_x(cellar, job.wires()), layout.end_x(attic, job.wires()))
    middle = height / 2.0
    <path
      class="thread"
      class.live={job.is_lit}
      class.pointed={
        bench.pointed_at == End { floor: :cellar, place: cellar }
          or bench.pointed_at == End { floor: :attic, place: attic }
      }
      d="M{from} {height}C{from} {middle} {to} {middle} {to} 0"
    />
    if job.spliced_wire() == cellar {
      <circle class="splice" cx={(from + to) / 2.0} cy={middle} r="8"/>
    }
  }
}
