// The line of commentary under the picture. It's worked out from what has just changed, and from
// the warnings that red caps are still owed.
import ./cap { Cap }
import ./class { Graduate }
import ./formation { Spread, row_of }
import ./journey { Journey }
import ./route { Air }
import ./wind { Wind }

// The least pressing comes first.
pub type Urgency = chatter | warning | farewell

// `fading` is the cap that the story says is nearly spent. Its advice would go stale in `text`, so
// `Ticker.line` adds that.
pub data Story { text: Text, urgency: Urgency, fading: Graduate? = none }

// The first cap that's in this air now, and wasn't before.
fn newly_in(air: Air, before: Journey, after: Journey) -> Cap? {
  for flier in after.flock.flying {
    place = before.flock.place_of(flier.graduate) else panic("a cap came back from its statue")
    was_in = before.flock.flying[place].air(before.route, before.distance) == air
    if flier.air(after.route, after.distance) == air and not was_in { return flier }
  }

  none
}

// How many miles ahead the commentary looks for a change in the wind.
const notice = 30

fn advice(place: Size, journey: Journey) -> Text {
  require place < journey.flock.flying.size
  claim never panics
  claim terminates

  flier = journey.flock.flying[place]
  wind = flier.wind(journey.route, journey.distance)
  width = width_for(wind)

  // The warning on the grass may be asking for the other width, or the point of the V may be in
  // that wind already.
  ahead = [coming_wind(journey), journey.route.wind_at(journey.distance)]
  is_for_now = ahead.any(next => next != :still and width_for(next) != width)
  fly = if is_for_now { "Fly {width} for now" } else { "Fly {width}" }
  if not journey.flock.is_at_back(place) {
    // In a wind, the back of a V of the wrong width may be no better than the middle.
    press = if wind == :still { "Press" } else { "{fly}, and press" }
    return "{press} {flier.graduate.initial} to call them back."
  }

  // To rest, a cap needs two rows ahead of it, and a wing that isn't flattened by the sky's edge.
  later = journey.route.wind_at(min(flier.column(journey.distance) + notice, route.length - 1))
  posture = if is_for_now { "{fly}, level in mid-sky" } else { "{fly} and level, in mid-sky" }
  match journey.flock.flying.size {
    1 => "And all alone."
    2 | 3 => "Too few are left to give them a rest."
    _ if width != width_for(later) =>
      "Fly {width} for now, and {width_for(later)} when their wind changes."
    _ if can_rest_in(wind, place) and can_rest_in(later, place) => "{posture}, to let them rest."
    else => "{posture}, to spare them."
  }
}

fn width_for(wind: Wind) -> Spread {
  if wind.is_crosswind() { :tight } else { :wide }
}

// On the wing that a crosswind bends the wakes away from, it takes three rows ahead and not two.
fn can_rest_in(wind: Wind, place: Size) -> Bool {
  is_upper = place % 2 == 1
  row_of(place) > 2 or wind != (if is_upper { :downdraft } else { :updraft })
}

// The wind that there's a warning of, which is still if there's none.
fn coming_wind(journey: Journey) -> Wind {
  is_near = journey.distance % route.leg >= route.leg - notice
  if not is_near or not journey.is_flying() { return :still }

  journey.route.wind_at(journey.distance + notice)
}

// The warning for the next leg, for as long as that's within notice and has a wind.
pub fn forecast(journey: Journey) -> Text? {
  match coming_wind(journey) {
    :still => none
    :headwind => "Headwind ahead! Fly wide."
    :updraft => "Crosswind ahead, from below! Fly tight."
    :downdraft => "Crosswind ahead, from above! Fly tight."
  }
}

fn warning(before: Journey, after: Journey) -> Text? {
  if newly_in(:steeple, before, after) is some(flier) {
    return "BONG! {flier.graduate.first_name} has found a steeple."
  }

  if newly_in(:squall, before, after) is some(flier) {
    return "{flier.graduate.first_name} is getting soaked."
  }

  if forecast(before) is none { forecast(after) } else { none }
}

fn chatter(before: Journey, after: Journey) -> Text? {
  if before.is_flying() and not after.is_flying() {
    return "Cape Gown! Tassels to the left, everyone."
  }

  leader = try after.flock.flying.first()
  name = leader.graduate.first_name
  if leader.graduate != before.flock.flying[0].graduate { return "{name} takes the lead." }
  has_tired = leader.condition() == :tired and before.flock.flying[0].condition() == :fresh
  if has_tired and after.flock.flying.size > 1 {
    return "{name} is tiring at the front. Space brings up a new leader."
  }

  none
}

// The most pressing thing that happened between these two moments of one journey, other than a cap
// turning red, which the Ticker keeps track of.
pub fn between(before: Journey, after: Journey) -> Story? {
  if after.flock.settled.get(before.flock.settled.size) is some(settled) {
    text =
      "{settled.cap.graduate.first_name} can go no farther, and makes for {settled.statue.title}."
    return Story { text, urgency: :farewell }
  }

  if warning(before, after) is some(text) { return Story { text, urgency: :warning } }
  Story { text: try chatter(before, after), urgency: :chatter }
}

fn is_fading_in_flight(graduate: Graduate, journey: Journey) -> Bool {
  // The numbers here and below are the rule's, so that a change to the code's can't change both.
  claim result
    == (journey.distance < 1440 and any flier in journey.flock.flying {
      flier.graduate == graduate and flier.strength <= 7500
    })

  if not journey.is_flying() { return false }
  journey.flock.flying.any(flier => flier.graduate == graduate and flier.condition() == :fading)
}

spec fn is_weakest(graduate: Graduate, among: [Graduate], flying: [Cap]) -> Bool {
  among.has(graduate) and any flier in flying {
    flier.graduate == graduate and every other in flying {
      if among.has(other.graduate) { flier.strength <= other.strength }
    }
  }
}

// Of equals, it's the one whose place comes first.
fn weakest(among: [Graduate], flying: [Cap]) -> Graduate? {
  claim (result is none) == every flier in flying { not among.has(flier.graduate) }
  claim if result is some(graduate) { is_weakest(graduate, among, flying) }

  flying.filter(flier => among.has(flier.graduate)).min_by(flier => flier.strength)?.graduate
}

const reading_ticks = 30

// A cap that turns red is owed the line for this many ticks in a row.
const owed_ticks = 15

// Shows one story at a time, until it's been read or is replaced.
pub type Ticker {
  pub readonly story: Story? = none,
  age: Size = 0,
  // The caps that are owed a warning, including one whose warning is on the line.
  pub readonly owed: List<Graduate> = [],
}

spec fn Ticker.shows_farewell(self) -> Bool { @story?.urgency == :farewell }

pub spec fn Ticker.puts_owed_first(self) -> Bool {
  @owed.is_empty() or @shows_farewell() or @story?.fading is some(graduate) and @owed.has(graduate)
}

pub fn Ticker.new(opening: Str) -> Ticker {
  Ticker { story: Story { text: opening, urgency: :chatter } }
}

// What the line says at this moment of the journey that it's following.
pub fn Ticker.line(self, journey: Journey) -> Text {
  shown = @story else return ""
  graduate = shown.fading else return shown.text

  // The keys do nothing once the flock has arrived, so there's no advice to give.
  if not journey.is_flying() { return shown.text }

  place = journey.flock.place_of(graduate) else panic("a cap is fading on its statue")
  "{shown.text} {advice(place, journey)}"
}

// Whether the line has a farewell or an owed warning, which only a farewell can cut short.
fn Ticker.is_held(self) -> Bool {
  shown = @story else return false
  shown.urgency == :farewell or shown.fading is some(graduate) and @owed.has(graduate)
}

// A story doesn't interrupt a more pressing one.
pub fn Ticker.offer(edit self, take story: Story) {
  if @is_held() and story.urgency != :farewell { return }
  if @story is some(shown) and Int(shown.urgency) > Int(story.urgency) { return }
  @story = story
  @age = 0
}

// Follows a journey through one tick.
pub fn Ticker.tick(edit self, before: Journey, after: Journey) {
  claim @puts_owed_first()

  // A red cap is owed its warning from when it turns red until that has had its 15th tick.
  claim every graduate: Graduate {
    is_told = (old @story)?.fading == graduate and old @age + 1 >= 15
    is_due = not is_fading_in_flight(graduate, before) or (old @owed).has(graduate) and not is_told
    @owed.has(graduate) == (is_fading_in_flight(graduate, after) and is_due)
  }

  // Only a farewell cuts an owed warning short.
  claim if (old @story)?.fading is some(graduate) {
    if (old @owed).has(graduate) and is_fading_in_flight(graduate, before) and @owed.has(graduate) {
      @shows_farewell() or @story == old @story and @age == old @age + 1
    }
  }

  // A warning that takes the line has all its time ahead of it, and no weaker cap is waiting.
  claim if @story?.fading is some(graduate) and (old @story)?.fading != graduate {
    @age == 0 and is_weakest(graduate, @owed, after.flock.flying)
  }

  // A farewell doesn't wait for any warning.
  claim if after.flock.settled.size > before.flock.settled.size {
    @shows_farewell() and @story?.fading is none
  }

  if @age < reading_ticks { @age += 1 }
  told = if @age >= owed_ticks { @story?.fading } else { none }
  @owed.retain(graduate => graduate != told and is_fading_in_flight(graduate, after))
  if @age >= reading_ticks { @story = none }
  if between(before, after) is some(story) { @offer(story) }

  // This is asked first, so that a cap that turns red again can't count its last warning's time.
  is_held = @is_held()
  @owed += Graduate.all.filter(
    each => is_fading_in_flight(each, after) and not is_fading_in_flight(each, before)
  )
  if is_held { return }

  next = weakest(@owed, after.flock.flying) else return
  @story = Story { text: "{next.first_name} is nearly spent!", urgency: :warning, fading: next }
  @age = 0
}
