// One cap in the air.
import ./class { Graduate }
import ./sky { Position }

pub const full_strength = 30_000

// How many ticks a cap spends in rough air after it changes places.
pub const rough_spell = 12

pub type Strength = Int where 0 <= it <= full_strength
type RoughTicks = Int where 0 <= it <= rough_spell

pub data Cap {
  graduate: Graduate,
  strength: Strength,
  position: Position,
  rough_ticks: RoughTicks = 0,
}
