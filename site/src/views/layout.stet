// The house is a stack of drawings that are all 1000 units wide, so that their wires line up. The
// stairs are down the left side, and the ends and the rooms share the rest.

pub const stairs_width = 110.0
pub const row_width = 880.0

pub data Point { x: F64, y: F64 }

// Returns how far along its row an end is, in a row of `count`.
pub fn end_x(place: Int, count: Size) -> F64 { (F64(place) + 0.5) * row_width / F64(count) }

expect end_x(0, 4) == 110.0 and end_x(3, 4) == 770.0
