// What it costs a cap to fly where it is. Nothing here knows which place a cap was assigned.
import ./sky { Position, cell, row_gap }
import ./wind { Wind }

// The strength that a cap spends in one tick of still air with nobody ahead of it.
pub const full_effort = 100

// What a neighbor saves a cap that's one row behind it, right on its wake.
const best_lift = 80

// A cap that's this far outside a wake gets nothing from it.
const wake_fringe = 140

// Keeps some lift at the very middle of a wake, straight behind the neighbor.
const slipstream = 40

// Each cap trails a wake like a boat's, which spreads by a cell for each row of the formation, as
// the widest V does. The lift is strongest along its two edges, and fades with distance. A
// crosswind bends the whole wake up or down.
fn lift(position: Position, neighbor: Position, wind: Wind) -> Int {
  claim 0 <= result <= best_lift

  behind = position.setback - neighbor.setback
  if behind <= 0 { return 0 }

  peak = if behind <= row_gap { best_lift * behind / row_gap } else { best_lift * row_gap / behind }
  edge = behind * cell / row_gap
  middle = neighbor.altitude + behind * wind.bend / row_gap
  aside = (position.altitude - middle).abs()
  if aside <= edge { return peak * (aside + slipstream) / (edge + slipstream) }

  peak * max(edge + wake_fringe - aside, 0) / wake_fringe
}

spec fn is_just_behind(position: Position, neighbor: Position) -> Bool {
  3 * cell <= position.setback - neighbor.setback <= 5 * cell
    and (position.altitude - neighbor.altitude).abs() <= cell + cell / 2
}

spec fn unsheltered(wind: Wind) -> Int {
  if wind == :headwind { 200 } else { 100 }
}

// The strength that a cap at this position spends in one tick of this wind, before any tolls. It's
// negative where enough wakes meet, and the cap rests. `flock` may include the cap itself.
pub fn effort(position: Position, flock: [Position], wind: Wind) -> Int {
  claim never panics

  // Company never makes flying harder.
  claim result <= unsheltered(wind)

  // A cap with nobody ahead of it breaks the wind.
  claim if flock.all(other => other.setback >= position.setback) { result == unsheltered(wind) }

  // Flying just behind a neighbor saves strength, in every wind.
  claim if flock.any(other => is_just_behind(position, other)) { result < unsheltered(wind) }

  sheltered = full_effort - flock.sum(other => lift(position, other, wind))
  if wind == :headwind and sheltered > 0 { 2 * sheltered } else { sheltered }
}

// A headwind doubles an effort, and leaves a rest as it is in still air.
pub proof fn headwind_doubles_effort(position: Position, flock: [Position]) {
  spec still = effort(position, flock, :still)
  claim effort(position, flock, :headwind) == if still > 0 { 2 * still } else { still }
}
