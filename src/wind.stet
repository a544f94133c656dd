// The winds. They change what flying costs, and never move a cap.

// An updraft is a crosswind from below, and a downdraft is one from above. `bend` is how far it
// lifts a wake in each row of the formation, in hundredths of a level.
pub table Wind | bend: Int | arrow: Str {
  still        | 0         | ""
  headwind     | 0         | "«"
  updraft      | 75        | "↑"
  downdraft    | -75       | "↓"
}

pub fn Wind.is_crosswind(self) -> Bool { @bend != 0 }
