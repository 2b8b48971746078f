// The wire ends on one floor, bent together where they're soldered.
import icons { Icon }
import ../rules/ends { Floor, names }
import ../rules/job { Job }
import ../state/bench
import ./colors
import ./layout { Point, row_width, slack }

pub view Bundles(job: Job, floor: Floor, is_in_reach: Bool) {
  is_soldering = is_in_reach and bench.tool == :iron
  picked =
    bench.picked.filter(end => is_soldering and end.floor == floor).map(end => end.place).sorted()

  // The picked ends are drawn as they would be if soldered, which makes theirs the last bundle.
  drawn =
    job.joints(floor).soldered(if picked.size >= 2 { picked } else { [] }, job.wires()).bundles
  bundles = drawn[..drawn.size - Int(picked.size >= 2)]
  knots = layout.knots(drawn, job.wires())

  <div class="bundles">
    <svg viewBox="0 0 {row_width} {slack}" class.upward={floor == :attic} aria-hidden="true">
      for place in 0..job.wires() {
        at = drawn.find_last_where(bundle => bundle.has(place))
        <Wire
          x={layout.end_x(place, job.wires())}
          knot={at.map(index => knots[index])}
          size={at.map(index => drawn[index].size) else 1}
          is_picked={picked.has(place)}
        />
      }
    </svg>
    for index, bundle in bundles key bundle[0] {
      <Knot
        floor={floor}
        at={knots[index]}
        style.--color={colors.of_size(bundle.size)}
        aria-label="Snip {names(floor, bundle)}"
        disabled={not is_in_reach}
        on.click={bench.make(:snip(bundle))}
      >
        <span class="size">{bundle.size}</span>
        <Icon class="scissors" name={icons.scissors}/>
      </Knot>
    }
    if picked.size >= 2 {
      <Knot
        floor={floor}
        at={knots[bundles.size]}
        class="waiting"
        aria-label="Solder {names(floor, drawn[bundles.size])}"
        on.click={bench.solder()}
      >
        <Icon name={icons.flame}/>
      </Knot>
    }
  </div>
}

view Wire(x: F64, knot: Point?, size: Size, is_picked: Bool) {
  tip = knot else Point { x, y: if is_picked { 48.0 } else { 32.0 } }
  curve = "M{x} 0Q{x} {tip.y * 0.85} {tip.x} {tip.y}"

  <path class="copper" d={curve}/>
  <path
    class="sleeve"
    class.picked={is_picked}
    d={curve}
    pathLength="100"
    stroke={colors.of_size(size)}
    class.bare={knot is none}
  />
}

view Knot(floor: Floor, at: Point, children: view(), ...button) {
  down = if floor == :cellar { at.y } else { slack - at.y }
  <button
    class="knot plain"
    style.left="{100.0 * at.x / row_width}%"
    style.top="{100.0 * down / slack}%"
    ...
  >
    children()
  </button>
}
