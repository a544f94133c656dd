// Where a cap can be. Caps move in hundredths of a screen cell, so that they drift between cells.

pub const cell = 100

// The sky is this many rows of the screen. Level 0 is just above the rooftops.
pub const levels = 16
pub const ceiling = (levels - 1) * cell

// The distance from one row of the formation to the next, and from its point to its last row.
pub const row_gap = 4 * cell
pub const flock_length = 5 * row_gap

pub type Altitude = Int where 0 <= it <= ceiling
pub type Setback = Int where 0 <= it <= flock_length

// `setback` is measured from the point of the formation, so it stays the same in steady flight.
pub data Position { setback: Setback, altitude: Altitude }

pub fn nearest_cell(distance: Int) -> Int { (distance + cell / 2).floor_div(cell) }

// The nearest altitude to this one that's in the sky.
pub fn within_sky(altitude: Int) -> Altitude { altitude.clamp(0, ceiling) }

// Moves from `from` toward `to`, by no more than `step`.
pub fn approach(from: Int, to: Int, step: Size) -> Int {
  claim min(from, to) <= result <= max(from, to)

  to.clamp(from.saturating_sub(step), from.saturating_add(step))
}

expect nearest_cell(149) == 1 and nearest_cell(150) == 2
expect approach(0, 120, 50) == 50 and approach(100, 120, 50) == 120 and approach(0, -90, 50) == -50
