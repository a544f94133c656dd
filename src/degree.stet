// How hard a flight is, and which of its legs have which wind.
import random
import ./wind { Wind }

pub table Degree | key: Char | title: Str   | headwinds: Size | crosswinds: Size {
  bachelor       | '1'       | "Bachelor's" | 0               | 0
  master         | '2'       | "Master's"   | 3               | 1
  doctor         | '3'       | "Doctorate"  | 5               | 3
}

// Whether a cap with a red crown is spared the rough air when its place changes.
pub fn Degree.spares_fading(self) -> Bool { self != :bachelor }

pub const leg_count = 12

// The numbers are the rule's, so that a change to the table above can't change both.
pub spec fn Degree.allows(self, legs: [Wind]) -> Bool {
  (headwinds, crosswinds) = match self {
    :bachelor => (0, 0)
    :master => (3, 1)
    :doctor => (5, 3)
  }

  legs.size == 12
    and legs[0] == :still
    and legs.count(leg => leg == :headwind) == headwinds
    and legs.count(leg => leg == :updraft or leg == :downdraft) == crosswinds
    and every at in 1..legs.size { not (legs[at - 1] == :headwind and legs[at] == :headwind) }
}

// The wind in each leg. Every arrangement that the degree allows is equally likely.
pub fn Degree.random_winds(self, edit rng: random.Rng) -> List<Wind> {
  claim @allows(result)

  var legs: List<Wind> = [:still], headwinds = @headwinds, crosswinds = @crosswinds
  for leg in 1..leg_count {
    invariant legs.count(each => each == :headwind) + headwinds == @headwinds
    invariant legs.count(each => each == :updraft or each == :downdraft) + crosswinds == @crosswinds

    // What's left to place still fits.
    invariant headwinds >= 0 and crosswinds >= 0 and headwinds + crosswinds <= leg_count - leg
    invariant 2 * headwinds <= leg_count - leg + (if legs[leg - 1] == :headwind { 0 } else { 1 })

    // These are the legs left that won't have a headwind. There's a slot for one before each of
    // them, and another at the end, so a headwind is certain once it needs every slot.
    others = leg_count - leg - headwinds
    if legs[leg - 1] != :headwind and rng.below(others + 1) < headwinds {
      legs.push(:headwind)
      headwinds -= 1
    } else if rng.below(others) < crosswinds {
      legs.push(if rng.below(2) == 0 { :updraft } else { :downdraft })
      crosswinds -= 1
    } else {
      legs.push(:still)
    }
  }

  legs
}
