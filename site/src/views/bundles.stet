// The wire ends on one floor, bent together where they're soldered.
import icons { Icon }
import ../rules/ends { Floor, names }
import ../rules/job { Job }
import ../state/bench
import ./colors
import ./layout { Point, row_width, slack }

pub view Bundles(job: Job, floor: Floor, is_in_reach: Bool) {
  is_soldering = is_in_reach and bench.tool == :iron
  picked =
    bench.picked.filter(end => is_soldering and end.floor == floor).map(end => end.place).sorted()

  // The bundle that the picked ends would make is drawn last. One that it would take in keeps its
  // own knot, which can still be pressed, and has a lead to the new one.
  bundles = job.joints(floor).bundles
  waiting = if picked.size >= 2 {
    job.joints(floor).soldered(picked, job.wires()).bundles.last()
  } else {
    none
  }

  drawn = if waiting is some(merged) { bundles + [merged] } else { bundles }
  knots = layout.knots(drawn, job.wires())
  sleeves = colors.of_bundles(bundles)

  <div class="bundles">
    <svg viewBox="0 0 {row_width} {slack}" class.upward={floor == :attic} aria-hidden="true">
      for place in 0..job.wires() {
        at = drawn.find_where(bundle => bundle.has(place))
        <Wire
          x={layout.end_x(place, job.wires())}
          knot={at.map(index => knots[index])}
          color={
            if at is some(index) and index < bundles.size {
              sleeves[index]
            } else {
              colors.of_size(1)
            }
          }
          is_picked={picked.has(place)}
        />
      }
      for index, bundle in bundles key bundle[0] {
        if waiting is some(merged) and merged.has(bundle[0]) {
          (from, to) = (knots[index], knots[bundles.size])
          <path class="lead" d="M{from.x} {from.y}Q{(from.x + to.x) / 2.0} {slack} {to.x} {to.y}"/>
        }
      }
    </svg>
    for index, bundle in bundles key bundle[0] {
      <Knot
        floor={floor}
        at={knots[index]}
        style.--color={sleeves[index]}
        aria-label="Snip {names(floor, bundle)}"
        disabled={not is_in_reach}
        on.click={bench.snip_knot(bundle)}
      >
        <span class="size">{bundle.size}</span>
        <Icon class="scissors" name={icons.scissors}/>
      </Knot>
    }
    if waiting is some(merged) {
      <Knot
        floor={floor}
        at={knots[bundles.size]}
        class="waiting"
        aria-label="Solder {names(floor, merged)}"
        on.click={bench.solder()}
      >
        <Icon name={icons.flame}/>
      </Knot>
    }
  </div>
}

view Wire(x: F64, knot: Point?, color: Literal, is_picked: Bool) {
  tip = knot else Point { x, y: if is_picked { 48.0 } else { 32.0 } }
  curve = "M{x} 0Q{x} {tip.y * 0.85} {tip.x} {tip.y}"

  <path class="copper" d={curve}/>
  <path
    class="sleeve"
    class.picked={is_picked}
    d={curve}
    pathLength="100"
    stroke={color}
    class.bare={knot is none}
  />
}

view Knot(floor: Floor, at: Point, children: view(), ...button) {
  down = if floor == :cellar { at.y } else { slack - at.y }
  <button
    class="knot plain"
    style.left="{100.0 * at.x / row_width}%"
    style.top="{100.0 * down / slack}%"
    ...
  >
    children()
  </button>
}
