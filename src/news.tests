import ./formation { Formation, Spread }
import ./pilot
import ./route { Route }
import ./ticker { empty_ticker, ticker_after }
import ./wording

fn stories(each_tick: fn(edit Journey)) -> List<Text> {
  var texts = List<Text>(), before = Journey.new(1)
  _ = pilot.play(1, (edit journey) => {
    each_tick(edit journey)
    text = ticker_after(before, journey).line(journey)
    if text != "" { texts.push(text) }
    before = journey
  })

  texts
}

test "a leader who's left at the front gets two warnings before they settle" {
  expect stories((edit journey) => pilot.steer(edit journey))[..3] == [
    "Ada is tiring at the front. Space brings up a new leader.",
    "Ada is nearly spent! Press A to call them back.",
    "Ada can go no farther, and makes for the General's Horse.",
  ]
}

test "steeples and squalls are reported only to a player who meets them" {
  careless = stories((edit _) => {}).join("\n")
  expect careless.contains("BONG!") and careless.contains("soaked")

  careful = stories((edit journey) => pilot.fly_well(edit journey)).join("\n")
  expect not careful.contains("BONG!") and not careful.contains("soaked")
  expect careful.contains("takes the lead") and careful.contains("Cape Gown!")
}

// The openings of the most pressing stories that are true of this tick.
fn due(before: Journey, after: Journey) -> List<Text> {
  farewells = after.flock.settled[before.flock.settled.size..].map(each => {
    "{each.cap.graduate.first_name} can go no farther, and makes for {each.statue.title}."
  })

  var struck = List<Text>(), spent = List<Text>(), soaked = List<Text>()
  for was in before.flock.flying {
    now = after.flock.flying.first_where(flier => flier.graduate == was.graduate) else continue
    name = now.graduate.first_name
    air = now.air(after.route, after.distance)
    is_new_air = air != was.air(before.route, before.distance)
    if is_new_air and air == :steeple { struck.push("BONG! {name} ") }
    if after.is_flying() and now.strength <= 7500 < was.strength {
      spent.push("{name} is nearly spent!")
    }

    if is_new_air and air == :squall { soaked.push("{name} is getting soaked.") }
  }

  [farewells, spent, struck, soaked].first_where(openings => not openings.is_empty()) else []
}

test "every tick in which any cap gets into trouble is reported, and no other is" {
  var journey = Journey.new(each(1..=5))
  while journey.is_flying() {
    before = journey
    journey.tick()
    openings = due(before, journey)
    ticker = ticker_after(before, journey)
    if ticker.story is some(story) and story.urgency() != :chatter {
      expect openings.any(opening => ticker.line(journey).starts_with(opening))
    } else {
      expect openings.is_empty()
    }
  }
}

test "a cap with only one other left isn't promised a rest" {
  var journey = Journey.new(1), before = copy journey
  while journey.distance < 508 {
    before = journey
    journey.shape.climb()
    journey.tick()
  }

  expect journey.flock.flying.size == 2
  expect ticker_after(before, journey).line(journey)
    == "Kofi is nearly spent! Too few are left to give them a rest."
}

test "a cap that fades as it arrives isn't to be called back, and the arrival is announced" {
  var journey = Journey.new(41), before = copy journey
  while journey.is_flying() {
    pilot.steer(edit journey)
    before = journey
    journey.tick()
  }

  expect before.flock.flying.any(flier => flier.graduate == :ines and flier.condition() != :fading)
  expect journey.flock.flying.any(flier => flier.graduate == :ines and flier.condition() == :fading)
  expect ticker_after(before, journey).line(journey) == "Cape Gown! Tassels to the left, everyone."
}

fn can_be_called_back(graduate: Graduate, journey: Journey) -> Bool {
  place = journey.flock.place_of(graduate) else return false
  var called = copy journey
  called.call_back(place)
  called.flock.place_of(graduate) != place
}

// Whether this cap would be resting after five seconds in a wide, level V in calm mid-sky.
fn can_rest(graduate: Graduate, journey: Journey) -> Bool {
  place = journey.flock.place_of(graduate) else return false
  var flock = copy journey.flock
  for _ in 0..50 { flock.fly(Formation.new(800), Route { passages: [] }, 0) }

  journey.is_flying() and flock.flying[place].effort < 0
}

test "advice works if it's followed, and a fading cap gets some whenever any would" {
  style = each(0..4)
  for number in 1..=100 {
    var journey = Journey.new(number)
    while journey.is_flying() {
      match style {
        0 => pilot.steer(edit journey)
        1 => pilot.rotate(edit journey, 60)
        2 => journey.shape.climb()
        else => journey.shape.dive()
      }

      before = copy journey
      journey.tick()
      text = ticker_after(before, journey).line(journey)
      if text == "" { continue }

      about =
        Graduate.all.first_where(each => text.starts_with("{each.first_name} is ")) else continue

      if text.contains("Space") { expect can_be_called_back(about, journey) }
      if text.contains("nearly spent") {
        can_call = can_be_called_back(about, journey)
        expect text.contains("Press {about.initial} ") == can_call
        expect text.contains("Fly wide and level, in mid-sky")
          == (not can_call and can_rest(about, journey))
      }
    }
  }
}

test "each windy leg is announced once, thirty miles ahead, even as the lead changes" {
  var journey = Journey.new(7, :doctor), miles = List<Int>()
  while journey.is_flying() {
    before = copy journey
    pilot.read_winds(edit journey)
    if journey.distance % 120 == 91 { journey.call_back(0) }
    journey.tick()
    ticker = ticker_after(before, journey)
    if ticker.line(journey).contains("wind ahead") {
      expect ticker.story?.urgency() == :warning
      miles.push(journey.distance)
    }
  }

  var expected = List<Int>()
  for leg, wind in journey.route.winds {
    if wind != :still { expected.push(120 * leg - 30) }
  }

  expect miles == expected and miles.size == 8
}

// What this cap would pay in a level V of this width in mid-sky, after five seconds of one wind.
fn effort_in(wind: Wind, spread: Spread, place: Size, journey: Journey) -> Int {
  var shape = Formation.new(800), flock = copy journey.flock
  while shape.spread != spread { shape.narrow() }
  for _ in 0..50 { flock.fly(shape, Route { passages: [], winds: [wind] }, 100) }

  flock.flying[place].effort
}

fn is_best_width(name: Str, wind: Wind, place: Size, journey: Journey) -> Bool {
  advised = Spread.from_name(name) else return false
  effort = effort_in(wind, advised, place, journey)
  Spread.all.all(other => effort <= effort_in(wind, other, place, journey))
}

// Follows what's said to the cap in this place, and returns the advice's kind.
fn check_advice(text: Str, place: Size, journey: Journey) -> Text {
  flier = journey.flock.flying[place]
  mile = flier.column(journey.distance)
  (now, later) = (journey.route.wind_at(mile), journey.route.wind_at(min(mile + 30, 1439)))
  words = text.replace(",", "").words().list()
  warned = forecast(journey).map(story => wording.line(story, journey)) else ""
  at_point = journey.route.wind_at(journey.distance)
  is_point_at_odds = at_point != :still and at_point.is_crosswind() != now.is_crosswind()
  is_at_odds =
    is_point_at_odds or words[0] == "Fly" and warned != "" and not warned.contains(words[1])
  expect "Cleo is nearly spent! {text}".size < 80

  if can_be_called_back(flier.graduate, journey) {
    until = if is_at_odds { " for now" } else { "" }
    (press, spread) = match now {
      :still => ("Press", Spread.wide)
      :headwind => ("Fly wide{until}, and press", Spread.wide)
      else => ("Fly tight{until}, and press", Spread.tight)
    }

    expect text == "{press} {flier.graduate.initial} to call them back."

    var called = copy journey
    called.call_back(place)
    back = called.flock.place_of(flier.graduate) else panic("it settled")
    effort = effort_in(now, spread, back, called)
    expect effort < 0 or effort < effort_in(now, spread, place, journey)
    return press
  }

  if words[0] != "Fly" {
    expect Spread.all.all(spread => effort_in(now, spread, place, journey) >= 0)
    return text
  }

  names_both = text.contains("wide") and text.contains("tight")
  expect text.starts_with("Fly {words[1]} for now") == (names_both or is_at_odds)

  later_width = if names_both { words[5] } else { words[1] }
  expect is_best_width(words[1], now, place, journey)
  expect is_best_width(later_width, later, place, journey)

  spread = Spread.from_name(words[1]) else panic("that isn't a width")
  rests = [now, later].all(wind => effort_in(wind, spread, place, journey) < 0)
  expect text.contains("let them rest") == (rests and words[1] == later_width)
  text
}

test "advice to a fading cap works in its own wind, and in the one that's coming to it" {
  set_time_limit(120s)
  var kinds = Set<Text>()

  // Route 493 is the first on which the best that can be done for a cap is to spare it.
  for number in List.filled_by(150, index => index + 1) + [493] {
    var journey = Journey.new(number, :doctor), ticker = empty_ticker(), line = ""
    while journey.is_flying() {
      pilot.steer(edit journey, Spread.all[number % 4])
      if number % 3 > 0 { pilot.rotate(edit journey, 10 * (number % 3)) }

      before = copy journey
      journey.tick()
      ticker.tick(before, journey)
      if ticker.line(journey) == line { continue }

      line = ticker.line(journey)
      (name, some(text)) = line.cut_text(" is nearly spent! ") else continue
      place = journey.flock.flying.find_where(flier => flier.graduate.first_name == name)
        else panic("{name} isn't flying")
      kinds.add(check_advice(text, place, journey))
    }
  }

  expect kinds.size == 14
}
