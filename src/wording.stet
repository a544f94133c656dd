// The commentary's words: each story, a red cap's advice and a wind's forecast.
import ./class { Graduate }
import ./formation { Spread, row_of }
import ./journey { Journey }
import ./news { Story }
import ./route
import ./wind { Wind }

// The whole line for a story, at this moment of its journey. It's worded each time that it's drawn,
// so that its advice can't go stale.
pub fn line(story: Story, journey: Journey) -> Text {
  match story {
    :toss => "The caps go up, and decide to keep going."
    :new_leader(graduate) => "{graduate.first_name} takes the lead."
    :tiring_leader(graduate) =>
      "{graduate.first_name} is tiring at the front. Space brings up a new leader."
    :arrival => "Cape Gown! Tassels to the left, everyone."
    :struck(graduate) => "BONG! {graduate.first_name} has found a steeple."
    :soaked(graduate) => "{graduate.first_name} is getting soaked."
    :forecast(:headwind) => "Headwind ahead! Fly wide."
    :forecast(:updraft) => "Crosswind ahead, from below! Fly tight."
    :forecast(:downdraft) => "Crosswind ahead, from above! Fly tight."
    :forecast(:still) => never
    :nearly_spent(graduate) => nearly_spent(graduate, journey)
    :farewell(graduate, perch) =>
      "{graduate.first_name} can go no farther, and makes for {perch.title}."
  }
}

fn nearly_spent(graduate: Graduate, journey: Journey) -> Text {
  warning = "{graduate.first_name} is nearly spent!"

  // The keys do nothing once the flock has arrived, so there's no advice to give.
  if not journey.is_flying() { return warning }

  place = journey.flock.place_of(graduate) else panic("a cap is fading on its statue")
  "{warning} {advice(place, journey)}"
}

fn advice(place: Size, journey: Journey) -> Text {
  require place < journey.flock.flying.size
  claim never panics
  claim terminates

  flier = journey.flock.flying[place]
  wind = flier.wind(journey.route, journey.distance)
  width = width_for(wind)

  // The forecast on the grass may be asking for the other width, or the point of the V may be in
  // that wind already.
  ahead = [news.coming_wind(journey), journey.route.wind_at(journey.distance)]
  is_for_now = ahead.any(next => next != :still and width_for(next) != width)
  fly = if is_for_now { "Fly {width} for now" } else { "Fly {width}" }
  if not journey.flock.is_at_back(place) {
    // In a wind, the back of a V of the wrong width may be no better than the middle.
    press = if wind == :still { "Press" } else { "{fly}, and press" }
    return "{press} {flier.graduate.initial} to call them back."
  }

  // To rest, a cap needs two rows ahead of it, and a wing that isn't flattened by the sky's edge.
  later = journey.route.wind_at(min(flier.column(journey.distance) + news.notice, route.length - 1))
  posture = if is_for_now { "{fly}, level in mid-sky" } else { "{fly} and level, in mid-sky" }
  match journey.flock.flying.size {
    1 => "And all alone."
    2 | 3 => "Too few are left to give them a rest."
    _ if width != width_for(later) =>
      "Fly {width} for now, and {width_for(later)} when their wind changes."
    _ if can_rest_in(wind, place) and can_rest_in(later, place) => "{posture}, to let them rest."
    else => "{posture}, to spare them."
  }
}

fn width_for(wind: Wind) -> Spread {
  if wind.is_crosswind() { :tight } else { :wide }
}

// On the wing that a crosswind bends the wakes away from, it takes three rows ahead and not two.
fn can_rest_in(wind: Wind, place: Size) -> Bool {
  is_upper = place % 2 == 1
  row_of(place) > 2 or wind != (if is_upper { :downdraft } else { :updraft })
}
