// Finds the stories that the commentary can tell. ticker.stet decides which one has the line, and
// wording.stet puts it into words.
import ./class { Graduate }
import ./journey { Journey }
import ./route { Air }
import ./statue { Statue }
import ./wind { Wind }

pub type Story =
  | toss
  | new_leader(Graduate)
  | tiring_leader(Graduate)
  | arrival
  | struck(Graduate)
  | soaked(Graduate)
  | forecast(BlowingWind)
  | nearly_spent(Graduate)
  | farewell(Graduate, Statue)

type BlowingWind = Wind where it != :still

// The least pressing comes first.
pub type Urgency = chatter | warning | farewell

pub fn Story.urgency(self) -> Urgency {
  match self {
    :toss | :new_leader(_) | :tiring_leader(_) | :arrival => :chatter
    :struck(_) | :soaked(_) | :forecast(_) | :nearly_spent(_) => :warning
    :farewell(_, _) => :farewell
  }
}

// The most pressing thing that happened between these two moments of one journey, other than a cap
// turning red, which the Ticker keeps track of.
pub fn between(before: Journey, after: Journey) -> Story? {
  if after.flock.settled.get(before.flock.settled.size) is some(settled) {
    return :farewell(settled.cap.graduate, settled.statue)
  }

  warning(before, after) else chatter(before, after)
}

fn warning(before: Journey, after: Journey) -> Story? {
  if newly_in(:steeple, before, after) is some(graduate) { return :struck(graduate) }
  if newly_in(:squall, before, after) is some(graduate) { return :soaked(graduate) }
  if forecast(before) is none { forecast(after) } else { none }
}

fn chatter(before: Journey, after: Journey) -> Story? {
  if before.is_flying() and not after.is_flying() { return :arrival }

  leader = try after.flock.flying.first()
  if leader.graduate != before.flock.flying[0].graduate { return :new_leader(leader.graduate) }
  has_tired = leader.condition() == :tired and before.flock.flying[0].condition() == :fresh
  if has_tired and after.flock.flying.size > 1 { :tiring_leader(leader.graduate) } else { none }
}

// The first cap that's in this air now, and wasn't before.
fn newly_in(air: Air, before: Journey, after: Journey) -> Graduate? {
  for flier in after.flock.flying {
    place = before.flock.place_of(flier.graduate) else panic("a cap came back from its statue")
    was_in = before.flock.flying[place].air(before.route, before.distance) == air
    if flier.air(after.route, after.distance) == air and not was_in { return flier.graduate }
  }

  none
}

// How many miles ahead the commentary looks for a change in the wind.
pub const notice = 30

// The next leg's wind while that's within notice, and otherwise still air.
pub fn coming_wind(journey: Journey) -> Wind {
  is_near = journey.distance % route.leg >= route.leg - notice
  if not is_near or not journey.is_flying() { return :still }

  journey.route.wind_at(journey.distance + notice)
}

// The warning for the next leg, for as long as that's within notice and has a wind.
pub fn forecast(journey: Journey) -> Story? {
  wind = coming_wind(journey)
  if wind == :still { none } else { :forecast(wind) }
}
