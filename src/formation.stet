// The shape of the V. Its places are numbered from the front, and the odd ones are the upper wing:
//
//     3
//         1
//             0   -> south
//         2
//     4
import ./class { class_size }
import ./sky { Altitude, Position, cell, row_gap }

pub type Place = Int where 0 <= it < class_size

pub fn row_of(place: Size) -> Size { (place + 1) / 2 }

// `flare` is how much farther out each row flies than the one ahead of it.
pub table Spread | flare: Size {
  tight          | 0
  narrow         | 50
  open           | 75
  wide           | 100
}

pub table Spread.wider(self) -> Spread {
  :tight  => :narrow
  :narrow => :open
  else    => :wide
}

pub table Spread.narrower(self) -> Spread {
  :wide => :open
  :open => :narrow
  else  => :tight
}

// A turn reaches each row this many ticks after the row ahead, so it ripples down the wings.
const ticks_per_row = 2
const trail_size = 5 * ticks_per_row + 1

// The fastest that the point of the formation climbs or dives, in one tick.
const climb_rate = 50

// A key that's held repeats faster than the flock climbs. Without this limit on how far the aim can
// be from the leader, the flock would carry on long after the key was let go.
const max_lead = 3 * cell

pub type Formation {
  pub readonly spread: Spread,
  pub readonly aim: Altitude,
  // The altitude of the point now, a tick ago, and so on.
  trail: [Altitude; trail_size],
}

pub fn Formation.new(altitude: Altitude) -> Formation {
  Formation { spread: :wide, aim: altitude, trail: [altitude; trail_size] }
}

pub fn Formation.widen(edit self) { @spread = @spread.wider() }

pub fn Formation.narrow(edit self) { @spread = @spread.narrower() }

pub fn Formation.climb(edit self) {
  if @aim - @trail[0] < max_lead { @aim = sky.within_sky(@aim + cell) }
}

pub fn Formation.dive(edit self) {
  if @trail[0] - @aim < max_lead { @aim = sky.within_sky(@aim - cell) }
}

pub fn Formation.tick(edit self) {
  for age in reverse 1..trail_size { @trail[age] = @trail[age - 1] }
  @trail[0] = sky.approach(@trail[0], @aim, climb_rate)
}

// The altitude midway between the wings, at this distance behind the point.
pub fn Formation.center(self, setback: sky.Setback) -> Altitude {
  @trail[setback * ticks_per_row / row_gap]
}

// Where the cap that has this place is trying to be. A wing flattens against the edge of the sky.
pub fn Formation.station(self, place: Place) -> Position {
  row = row_of(place)
  setback = row * row_gap
  out = if row == 0 { 0 } else { cell + (row - 1) * @spread.flare }
  side = if place % 2 == 1 { 1 } else { -1 }
  Position { setback, altitude: sky.within_sky(@center(setback) + side * out) }
}

// However the flock is steered or squeezed, two places are at least a cell apart.
pub proof fn places_never_overlap(formation: Formation, one: Place, other: Place) {
  require one != other
  claim (formation.station(one).setback - formation.station(other).setback).abs() >= row_gap
    or (formation.station(one).altitude - formation.station(other).altitude).abs() >= cell
}
