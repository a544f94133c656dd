// Who has which place in the formation, and who has had to settle. Each move has a part in flock/.
part flock/calling, flock/flying, flock/rough_air, flock/settling, flock/specs

import ./cap { Cap, Strength, full_strength, rough_spell, rough_toll }
import ./class { Graduate, class_size }
import ./degree { Degree }
import ./formation { Formation, row_of }
import ./route { Route }
import ./sky { Position, cell }
import ./statue { Statue }
import ./wake

// A cap that wore out when the point of the formation was at `distance`.
pub data Settled { cap: Cap, distance: Size, statue: Statue }

// A cap's place in the formation is its index in `flying`, so a place can't hold two. `settled` is
// in the order that they wore out.
pub type Flock { pub readonly flying: List<Cap>, pub readonly settled: List<Settled> = [] }
  claim @flying.size + @settled.size == class_size
  // Everyone has either one place or one statue. No cap is lost, or is in two places.
  claim every graduate: Graduate {
    @flying.count(cap => cap.graduate == graduate)
        + @settled.count(each => each.cap.graduate == graduate)
      == 1
  }
  // Only exhausted caps settle.
  claim every each in @settled { each.cap.strength == 0 }
  // Each took the first statue that wasn't behind it.
  claim every each in @settled { each.statue.is_next_from(each.cap.column(each.distance)) }

// The class takes off in alphabetical order.
pub fn Flock.new(shape: Formation, strengths: [Strength]) -> Flock {
  require strengths.size == class_size

  flying = List.filled_by(class_size, place => Cap {
    graduate: Graduate.all[place],
    strength: strengths[place],
    position: shape.station(place),
  })

  Flock { flying }
}

pub fn Flock.place_of(self, graduate: Graduate) -> Size? {
  claim (result is none) == @settled.any(each => each.cap.graduate == graduate)
  claim if result is some(place) { place < @flying.size and @flying[place].graduate == graduate }

  @flying.find_where(cap => cap.graduate == graduate)
}

pub fn Flock.is_at_back(self, place: Size) -> Bool {
  require place < @flying.size
  claim result == not has_row_behind(place, @flying)

  row_of(place) == row_of(@flying.size - 1)
}

// The place of the weakest cap that isn't at the back already.
pub fn Flock.most_tired(self) -> Size? {
  claim (result is none) == (@flying.size <= 1)
  claim if result is some(place) {
    has_row_behind(place, @flying) and every other, cap in @flying {
      if has_row_behind(other, @flying) { @flying[place].strength <= cap.strength }
    }
  }

  ahead = @flying[..max(2 * row_of(max(@flying.size - 1, 0)) - 1, 0)]
  ahead.find_min_by(cap => cap.strength)
}
