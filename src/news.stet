// The stories that the commentary can tell, which are worked out from what has just changed.
import ./cap { Cap }
import ./class { Graduate }
import ./formation { Spread, row_of }
import ./journey { Journey }
import ./route { Air }
import ./wind { Wind }

// The least pressing comes first.
pub type Urgency = chatter | warning | farewell

// `fading` is the cap that the story says is nearly spent. Its advice would go stale in `text`, so
// `Ticker.line` adds that.
pub data Story { text: Text, urgency: Urgency, fading: Graduate? = none }

// The first cap that's in this air now, and wasn't before.
fn newly_in(air: Air, before: Journey, after: Journey) -> Cap? {
  for flier in after.flock.flying {
    place = before.flock.place_of(flier.graduate) else panic("a cap came back from its statue")
    was_in = before.flock.flying[place].air(before.route, before.distance) == air
    if flier.air(after.route, after.distance) == air and not was_in { return flier }
  }

  none
}

// How many miles ahead the commentary looks for a change in the wind.
const notice = 30

pub fn advice(place: Size, journey: Journey) -> Text {
  require place < journey.flock.flying.size
  claim never panics
  claim terminates

  flier = journey.flock.flying[place]
  wind = flier.wind(journey.route, journey.distance)
  width = width_for(wind)

  // The warning on the grass may be asking for the other width, or the point of the V may be in
  // that wind already.
  ahead = [coming_wind(journey), journey.route.wind_at(journey.distance)]
  is_for_now = ahead.any(next => next != :still and width_for(next) != width)
  fly = if is_for_now { "Fly {width} for now" } else { "Fly {width}" }
  if not journey.flock.is_at_back(place) {
    // In a wind, the back of a V of the wrong width may be no better than the middle.
    press = if wind == :still { "Press" } else { "{fly}, and press" }
    return "{press} {flier.graduate.initial} to call them back."
  }

  // To rest, a cap needs two rows ahead of it, and a wing that isn't flattened by the sky's edge.
  later = journey.route.wind_at(min(flier.column(journey.distance) + notice, route.length - 1))
  posture = if is_for_now { "{fly}, level in mid-sky" } else { "{fly} and level, in mid-sky" }
  match journey.flock.flying.size {
    1 => "And all alone."
    2 | 3 => "Too few are left to give them a rest."
    _ if width != width_for(later) =>
      "Fly {width} for now, and {width_for(later)} when their wind changes."
    _ if can_rest_in(wind, place) and can_rest_in(later, place) => "{posture}, to let them rest."
    else => "{posture}, to spare them."
  }
}

fn width_for(wind: Wind) -> Spread {
  if wind.is_crosswind() { :tight } else { :wide }
}

// On the wing that a crosswind bends the wakes away from, it takes three rows ahead and not two.
fn can_rest_in(wind: Wind, place: Size) -> Bool {
  is_upper = place % 2 == 1
  row_of(place) > 2 or wind != (if is_upper { :downdraft } else { :updraft })
}

// The wind that there's a warning of, which is still if there's none.
fn coming_wind(journey: Journey) -> Wind {
  is_near = journey.distance % route.leg >= route.leg - notice
  if not is_near or not journey.is_flying() { return :still }

  journey.route.wind_at(journey.distance + notice)
}

// The warning for the next leg, for as long as that's within notice and has a wind.
pub fn forecast(journey: Journey) -> Text? {
  match coming_wind(journey) {
    :still => none
    :headwind => "Headwind ahead! Fly wide."
    :updraft => "Crosswind ahead, from below! Fly tight."
    :downdraft => "Crosswind ahead, from above! Fly tight."
  }
}

fn warning(before: Journey, after: Journey) -> Text? {
  if newly_in(:steeple, before, after) is some(flier) {
    return "BONG! {flier.graduate.first_name} has found a steeple."
  }

  if newly_in(:squall, before, after) is some(flier) {
    return "{flier.graduate.first_name} is getting soaked."
  }

  if forecast(before) is none { forecast(after) } else { none }
}

fn chatter(before: Journey, after: Journey) -> Text? {
  if before.is_flying() and not after.is_flying() {
    return "Cape Gown! Tassels to the left, everyone."
  }

  leader = try after.flock.flying.first()
  name = leader.graduate.first_name
  if leader.graduate != before.flock.flying[0].graduate { return "{name} takes the lead." }
  has_tired = leader.condition() == :tired and before.flock.flying[0].condition() == :fresh
  if has_tired and after.flock.flying.size > 1 {
    return "{name} is tiring at the front. Space brings up a new leader."
  }

  none
}

// The most pressing thing that happened between these two moments of one journey, other than a cap
// turning red, which the Ticker keeps track of.
pub fn between(before: Journey, after: Journey) -> Story? {
  if after.flock.settled.get(before.flock.settled.size) is some(settled) {
    text =
      "{settled.cap.graduate.first_name} can go no farther, and makes for {settled.statue.title}."
    return Story { text, urgency: :farewell }
  }

  if warning(before, after) is some(text) { return Story { text, urgency: :warning } }
  Story { text: try chatter(before, after), urgency: :chatter }
}
