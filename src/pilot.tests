// A player for tests. It only does what the keys can, one thing of each kind in a tick.
import ./app { Command }
import ./degree { Degree }
import ./formation { Spread }
import ./journey { Journey }
import ./route
import ./sky

// It turns to the next passage this many columns early, when the tail is sure to clear this one.
pub const lookahead = 3

fn next_passage(journey: Journey) -> route.Passage {
  journey.route.passage_at(journey.distance + lookahead)
}

// Heads for the middle of the next gap, in the widest V that fits it, up to `widest`.
pub fn steer(edit journey: Journey, widest: Spread = :wide) {
  passage = next_passage(journey)
  middle = (passage.floor + passage.roof - 1) / 2 * sky.cell
  if journey.shape.aim < middle { journey.shape.climb() }
  if journey.shape.aim > middle { journey.shape.dive() }

  reach = (passage.roof - passage.floor - 1) / 2
  flare = min((reach - 1) * sky.cell / 4, widest.flare)
  has_tail_passed = route.past_middle(journey.distance + lookahead) > -12
  if journey.shape.spread.flare > flare {
    journey.shape.narrow()
  } else if journey.shape.spread.wider().flare <= flare and has_tail_passed {
    journey.shape.widen()
  }
}

// Calls the most tired cap back, once in this many columns.
pub fn rotate(edit journey: Journey, period: Int) {
  if journey.distance % period == 0 and journey.flock.most_tired() is some(place) {
    journey.call_back(place)
  }
}

pub fn fly_well(edit journey: Journey) {
  steer(edit journey)
  rotate(edit journey, 60)
}

// Flies tight in a crosswind, and trades places sooner in a headwind.
pub fn read_winds(edit journey: Journey) {
  wind = journey.route.wind_at(journey.distance)
  steer(edit journey, if wind is :updraft | :downdraft { :tight } else { :wide })
  rotate(edit journey, if wind == :headwind { 25 } else { 40 })
}

pub fn play(number: Int, degree: Degree, each_tick: fn(edit Journey)) -> Journey {
  var journey = Journey.new(number, degree)
  while not journey.is_over() {
    each_tick(edit journey)
    journey.tick()
  }

  journey
}

// The commands that carry out a plan such as `fly_well`. The only call that any plan here makes is
// to the most tired cap.
pub fn commands(journey: Journey, plan: fn(edit Journey)) -> List<Command> {
  var wanted = copy journey, needed = List<Command>()
  plan(edit wanted)
  if wanted.shape.aim > journey.shape.aim { needed.push(:climb) }
  if wanted.shape.aim < journey.shape.aim { needed.push(:dive) }
  if wanted.shape.spread.flare < journey.shape.spread.flare { needed.push(:narrow) }
  if wanted.shape.spread.flare > journey.shape.spread.flare { needed.push(:widen) }
  if wanted.flock != journey.flock { needed.push(:call_most_tired) }
  needed
}
