// The marks beside each end, which give the size of its group on each trip.
import icons { Icon }
import ../rules/ends { End, Floor }
import ../rules/ties { Tie }
import ../rules/trips { Trip }
import ../state/bench
import ./colors
import ./layout { left_off, row_width }

// This is in pixels, so that the ties are as far apart on a phone as anywhere.
const lane_height = 6

pub view Marks(trips: [Trip], wires: Size, floor: Floor) {
  <div class="marks">
    if left_off(trips) > 0 { <p class="left-off">{where_to_find(left_off(trips))}</p> }
    for index in left_off(trips)..trips.size {
      trip = trips[index]
      <div class="line trip-{index + 1}" aria-hidden="true">
        <span class="trip">
          <span class="wide-only">"Trip"</span>{index + 1}
          <Icon name={if trip.from == floor { icons.flame } else { icons.bell_ring }}/>
        </span>
        <div class="cells">
          for place in 0..wires { <Mark trip={trip} end={End { floor, place }}/> }
        </div>
        <Ties trip={trip} wires={wires} floor={floor}/>
      </div>
    }
  </div>
}

table where_to_find(count: Size) -> Text {
  1    => "Trip 1 is only in the notebook."
  2    => "Trips 1 and 2 are only in the notebook."
  else => "Trips 1 to {count} are only in the notebook."
}

view Mark(trip: Trip, end: End) {
  if trip.group_of(end) is some(group) {
    <span
      class="mark"
      class.companion={
        bench.pointed_at is some(other) and other.floor == end.floor and group.has(other.place)
      }
      style.background-color={colors.of_size(group.size)}
      on.pointerenter={bench.point_at(end)}
      on.pointerleave={bench.point_at(none)}
    >
      {group.size}
    </span>
  } else {
    <span class="mark unknown">"?"</span>
  }
}

view Ties(trip: Trip, wires: Size, floor: Floor) {
  drawn = ties.ties(trip.groups_on(floor))

  // Room is kept for the ties that are yet to be heard, so that a buzz seldom moves the ends.
  expected = if floor == trip.from { 0 } else { ties.ties(trip.soldered).size }
  lanes = max(expected, drawn.map(tie => tie.lane + 1).max() else 0)

  if lanes == 0 { return }

  height = lanes * lane_height + 4

  <svg class="ties" viewBox="0 0 {row_width} {height}" height={height} preserveAspectRatio="none">
    for tie in drawn.sorted_by(tie => -tie.lane) key tie.group[0] {
      <TieLine tie={tie} wires={wires}/>
    }
  </svg>
}

view TieLine(tie: Tie, wires: Size) {
  xs = tie.group.map(place => layout.end_x(place, wires))
  y = (tie.lane + 1) * lane_height
  rail = "M{xs[0]} {y}H{xs[xs.size - 1]}"

  <g class="tie" stroke={colors.of_size(tie.group.size)}>
    <path class="casing" d={rail}/>
    <path class="stems" d={xs.map(x => "M{x} 0V{y}").join("")}/>
    <path class="rail" d={rail}/>
    <path class="dots" d={xs.map(x => "M{x} {y}v0.01").join("")}/>
  </g>
}
