// One cap in the air.
import ./class { Graduate }
import ./formation { Formation, Place }
import ./route { Air, Route }
import ./sky { Position, cell }
import ./wake
import ./wind { Wind }

pub const full_strength = 30_000

// How many ticks a cap spends in rough air after it changes places.
pub const rough_spell = 16

// The extra strength that it spends in each of them.
pub const rough_toll = 30

// How far a cap can move within the formation in one tick.
const drop_back_rate = 125
const catch_up_rate = 50
const sidestep_rate = 80

pub type Strength = Int where 0 <= it <= full_strength
type RoughTicks = Int where 0 <= it <= rough_spell
type Gust = Int where -cell <= it <= cell

pub data Cap {
  graduate: Graduate,
  strength: Strength,
  position: Position,
  rough_ticks: RoughTicks = 0,
  // The strength that it spent in the last tick. It's negative if the cap was resting.
  effort: Int = 0,
}

pub type Condition = fresh | tired | fading

pub fn Cap.condition(self) -> Condition {
  if @strength > full_strength / 2 { return :fresh }
  if @strength > full_strength / 4 { :tired } else { :fading }
}

// The column of the route that it's over, when the point of the formation is at `distance`.
pub fn Cap.column(self, distance: Size) -> Int { distance - sky.nearest_cell(@position.setback) }

pub fn Cap.level(self) -> Int { sky.nearest_cell(@position.altitude) }

pub fn Cap.air(self, route: Route, distance: Size) -> Air {
  route.air_at(@column(distance), @level())
}

pub fn Cap.wind(self, route: Route, distance: Size) -> Wind { route.wind_at(@column(distance)) }

// Flies toward this place in the formation, unless a gust has other ideas.
pub fn Cap.drift(edit self, shape: Formation, place: Place, gust: Gust) {
  station = shape.station(place)

  // With far to go, it slips back between the wings and not through its classmates.
  is_far = station.setback - @position.setback > 2 * sky.row_gap
  altitude = if is_far { shape.center(@position.setback) } else { station.altitude }
  rate = if station.setback > @position.setback { drop_back_rate } else { catch_up_rate }
  @position = Position {
    setback: sky.approach(@position.setback, station.setback, rate),
    altitude: sky.approach(@position.altitude, sky.within_sky(altitude + gust), sidestep_rate),
  }
}

// How far the air is pushing this cap up, or down if it's negative.
pub fn Cap.gust(self, route: Route, distance: Size) -> Gust {
  if @air(route, distance) is not :squall { return 0 }
  if @column(distance).floor_mod(4) < 2 { cell } else { -cell }
}

// Pays for one tick of flight among caps at these positions.
pub fn Cap.tire(edit self, flock: [Position], air: Air, wind: Wind) {
  rough = if @rough_ticks > 0 { rough_toll } else { 0 }
  @effort = wake.effort(@position, flock, wind) + rough + air.toll
  @strength = (@strength - @effort).clamp(0, full_strength)
  @rough_ticks = max(@rough_ticks - 1, 0)
}
