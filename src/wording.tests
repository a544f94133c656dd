// The advice for a red cap: first its words in chosen cases, then that it keeps up with the cap,
// and last that it works if it's followed.
import ./app { App }
import ./degree { Degree }
import ./formation { Formation }
import ./game { Game }
import ./journey { at_mile, level_flight }
import ./pilot
import ./player { Player }
import ./route { Route }
import ./ticker { empty_ticker, ticker_after, warned_of }

test "the player isn't told to call back a cap that's at the back already" {
  journey = Journey.new(1, :bachelor)
  expect advice(8, journey) == "Press I to call them back."
  expect advice(9, journey) == "Fly wide and level, in mid-sky, to let them rest."
}

test "a cap with only one other left isn't promised a rest" {
  var journey = Journey.new(1, :bachelor), before = copy journey
  while journey.distance < 508 {
    before = journey
    journey.shape.climb()
    journey.tick()
  }

  expect journey.flock.flying.size == 2
  expect ticker_after(before, journey).line(journey)
    == "Kofi is nearly spent! Too few are left to give them a rest."
}

test "the last cap in the air is told that it's all alone" {
  var game = Game.new(7, :bachelor)
  game.expect_line(1394, 1423, "Jo is nearly spent! And all alone.")
  game.expect_line(1424, 1424, "")
}

test "at Cape Gown, a warning stays out its time without advice" {
  var lines = List<Text>()
  Player { steers: true, patience: 255, seed: 1 }.fly(1, :bachelor, (app, _) => {
    if app.journey.distance == 1440 { lines.push_unique(app.ticker.line(app.journey)) }
  })

  expect lines == ["Kofi is nearly spent!", ""]
}

test "Kofi fades in a headwind, twenty miles before the point of the V leaves it" {
  (next, advice) = each(
    (Wind.downdraft, "Fly wide for now, and press K to call them back."),
    (Wind.still, "Fly wide, and press K to call them back."),
  )

  var journey = level_flight(:doctor, [(:kofi, 7501)], winds: [:still, :headwind, next])
  while journey.flock.place_of(:kofi) != 2 { journey.call_back(2) }

  var before = copy journey
  while journey.flock.flying[2].condition() != :fading {
    journey = at_mile(journey, 219)
    before = journey
    journey.tick()
  }

  expect ticker_after(before, journey).line(journey) == "Kofi is nearly spent! {advice}"
}

// The advice for this cap, if it turns red in its starting place with the point of the V at `mile`.
fn advice_at(mile: Int, graduate: Graduate, winds: [Wind]) -> Text {
  before = at_mile(level_flight(:doctor, [(graduate, 7501)], winds: winds), mile - 1)
  after = at_mile(level_flight(:doctor, [(graduate, 7500)], winds: winds), mile)
  text = ticker_after(before, after).line(after)
  text.cut_text(" is nearly spent! ").1 else panic("{text} isn't advice")
}

test "advice that names only the other width is for now, from a wind's warning until it's met" {
  (mile, now, next, opening) = each(
    (89, Wind.headwind, Wind.updraft, "Fly wide, and press"),
    (90, Wind.headwind, Wind.updraft, "Fly wide for now, and press"),
    (119, Wind.headwind, Wind.downdraft, "Fly wide for now, and press"),
    (120, Wind.headwind, Wind.downdraft, "Fly wide for now, and press"),
    (135, Wind.headwind, Wind.downdraft, "Fly wide for now, and press"),
    (136, Wind.headwind, Wind.downdraft, "Fly tight, and press"),
    (120, Wind.updraft, Wind.downdraft, "Fly tight, and press"),
    (120, Wind.updraft, Wind.still, "Fly tight, and press"),
    (100, Wind.updraft, Wind.headwind, "Fly tight for now, and press"),
    (100, Wind.updraft, Wind.downdraft, "Fly tight, and press"),
    (100, Wind.updraft, Wind.still, "Fly tight, and press"),
    (100, Wind.still, Wind.updraft, "Press"),
  )

  expect advice_at(mile, :hana, [now, next]) == "{opening} H to call them back."
}

// The last row is twenty miles behind the point, so it's warned before its own wind is near.
test "a cap at the back is told that the other width is for now, and it still fits the line" {
  (mile, now, next, text) = each(
    (89, Wind.still, Wind.updraft, "Fly wide and level, in mid-sky, to let them rest."),
    (90, Wind.still, Wind.updraft, "Fly wide for now, level in mid-sky, to let them rest."),
    (109, Wind.updraft, Wind.headwind, "Fly tight for now, level in mid-sky, to let them rest."),
    (110, Wind.updraft, Wind.headwind, "Fly tight for now, and wide when their wind changes."),
    (100, Wind.still, Wind.headwind, "Fly wide and level, in mid-sky, to let them rest."),
  )

  expect advice_at(mile, :kofi, [now, next]) == text
  expect "Kofi is nearly spent! {text}".size < 80
}

test "advice changes when its cap enters a wind, and that doesn't restart its time" {
  var game = Game.new(11, :master)
  game.expect_line(
    583,
    599,
    "Finn is nearly spent! Fly wide for now, and press F to call them back.",
  )
  game.expect_line(600, 612, "Finn is nearly spent! Fly tight, and press F to call them back.")
  game.expect_line(613, 613, "")
}

test "advice is for now until its cap has followed the point of the V into the next wind" {
  var game = Game.new(8, :doctor)
  game.drift_to(352)
  expect game.line().starts_with("Cleo can go no farther")

  game.expect_line(
    353,
    363,
    "Bo is nearly spent! Fly tight for now, and press B to call them back.",
  )
  game.expect_line(364, 382, "Bo is nearly spent! Fly wide, and press B to call them back.")
}

test "still air at the point of the V doesn't make advice for now" {
  var game = Game.new(42, :master)
  game.expect_line(353, 363, "Cleo is nearly spent! Fly tight, and press C to call them back.")
  game.expect_line(364, 382, "Cleo is nearly spent! Press C to call them back.")

  flown = game.app.journey.route
  expect flown.wind_at(359).is_crosswind() and flown.wind_at(360) == :still
}

// README.md shows this moment of route 7.
test "advice changes as soon as its cap is called back" {
  var game = Game.new(7, :bachelor)
  game.expect_line(175, 175, "Ada is nearly spent! Press A to call them back.")
  game.press("a")
  expect game.line() == "Ada is nearly spent! Fly wide and level, in mid-sky, to let them rest."
}

test "the grass and the line under it never just ask for opposite widths" {
  var clashes = 0
  for number in 1..=30 {
    var game = Game.new(number, :doctor)
    while game.app.journey.is_flying() {
      game.app.tick()
      if game.app.journey.distance % 120 is not 90 | 105 | 119 { continue }

      game.press("")
      (grass, text) = (game.grass(), game.line())
      for (asked, other) in [("wide", "tight"), ("tight", "wide")] {
        if grass.contains("Fly {asked}") and text.contains("Fly {other}") {
          expect text.contains("Fly {other} for now") and text.ends_with(".")
          clashes += 1
        }
      }
    }
  }

  expect clashes > 0
}

fn suited_width(wind: Wind) -> Str {
  if wind is :updraft | :downdraft { "tight" } else { "wide" }
}

fn expect_advice_fits(app: App, graduate: Graduate) {
  text = app.ticker.line(app.journey)
  var called = copy app
  called.obey(:call(graduate))
  can_call = called.journey != app.journey
  expect text.ends_with("{graduate.initial} to call them back.") == can_call
  expect text.size < 80

  (flying, route, point) = (app.journey.flock.flying, app.journey.route, app.journey.distance)
  flier = flying.first_where(each => each.graduate == graduate) else panic("it has settled")
  mile = flier.column(point)
  width = suited_width(route.wind_at(mile))
  does_width_help = if can_call { route.wind_at(mile) != :still } else { flying.size > 3 }
  if point == 1440 or not does_width_help {
    expect not text.contains("Fly")
    return
  }

  // The winds that the point of the V is in or is being warned of, and the cap's own next one.
  var ahead = [route.wind_at(point), route.wind_at(point + 30)].filter(wind => wind != :still)
  if not can_call { ahead.push(route.wind_at(min(mile + 30, 1439))) }
  expect text.contains("! Fly {width}")
  expect text.contains("{width} for now") == ahead.any(wind => suited_width(wind) != width)
}

test "however it's flown, the advice on the line fits where its cap is now" (
  number: Int,
  degree: Degree,
  player: Player,
) {
  player.fly(number, degree, (app, _) => {
    text = app.ticker.line(app.journey)
    if warned_of(text) is some(graduate) { expect_advice_fits(app, graduate) }
    if text.cut_text(" is tiring at the front.") is (name, some(_)) {
      flying = app.journey.flock.flying
      expect app.journey.is_flying() and flying.size > 1 and flying[0].graduate.first_name == name
    }
  })
}

fn can_be_called_back(graduate: Graduate, journey: Journey) -> Bool {
  place = journey.flock.place_of(graduate) else return false
  var called = copy journey
  called.call_back(place)
  called.flock.place_of(graduate) != place
}

// Whether this cap would be resting after five seconds in a wide, level V in calm mid-sky.
fn can_rest(graduate: Graduate, journey: Journey) -> Bool {
  place = journey.flock.place_of(graduate) else return false
  var flock = copy journey.flock
  for _ in 0..50 { flock.fly(Formation.new(800), Route { passages: [] }, 0) }

  journey.is_flying() and flock.flying[place].effort < 0
}

test "advice works if it's followed, and a fading cap gets some whenever any would" {
  style = each(0..4)
  for number in 1..=100 {
    var journey = Journey.new(number, :bachelor)
    while journey.is_flying() {
      match style {
        0 => pilot.steer(edit journey)
        1 => pilot.rotate(edit journey, 60)
        2 => journey.shape.climb()
        else => journey.shape.dive()
      }

      before = copy journey
      journey.tick()
      text = ticker_after(before, journey).line(journey)
      if text == "" { continue }

      about =
        Graduate.all.first_where(each => text.starts_with("{each.first_name} is ")) else continue

      if text.contains("Space") { expect can_be_called_back(about, journey) }
      if text.contains("nearly spent") {
        can_call = can_be_called_back(about, journey)
        expect text.contains("Press {about.initial} ") == can_call
        expect text.contains("Fly wide and level, in mid-sky")
          == (not can_call and can_rest(about, journey))
      }
    }
  }
}

// What this cap would pay in a level V of this width in mid-sky, after five seconds of one wind.
fn effort_in(wind: Wind, spread: Spread, place: Size, journey: Journey) -> Int {
  var shape = Formation.new(800), flock = copy journey.flock
  while shape.spread != spread { shape.narrow() }
  for _ in 0..50 { flock.fly(shape, Route { passages: [], winds: [wind] }, 100) }

  flock.flying[place].effort
}

fn is_best_width(name: Str, wind: Wind, place: Size, journey: Journey) -> Bool {
  advised = Spread.from_name(name) else return false
  effort = effort_in(wind, advised, place, journey)
  Spread.all.all(other => effort <= effort_in(wind, other, place, journey))
}

// Follows what's said to the cap in this place, and returns the advice's kind.
fn follow_advice(text: Str, place: Size, journey: Journey) -> Text {
  flier = journey.flock.flying[place]
  mile = flier.column(journey.distance)
  (now, later) = (journey.route.wind_at(mile), journey.route.wind_at(min(mile + 30, 1439)))
  words = text.replace(",", "").words().list()
  warned = news.forecast(journey).map(story => line(story, journey)) else ""
  at_point = journey.route.wind_at(journey.distance)
  is_point_at_odds = at_point != :still and at_point.is_crosswind() != now.is_crosswind()
  is_at_odds =
    is_point_at_odds or words[0] == "Fly" and warned != "" and not warned.contains(words[1])
  expect "Cleo is nearly spent! {text}".size < 80

  if can_be_called_back(flier.graduate, journey) {
    until = if is_at_odds { " for now" } else { "" }
    (press, spread) = match now {
      :still => ("Press", Spread.wide)
      :headwind => ("Fly wide{until}, and press", Spread.wide)
      else => ("Fly tight{until}, and press", Spread.tight)
    }

    expect text == "{press} {flier.graduate.initial} to call them back."

    var called = copy journey
    called.call_back(place)
    back = called.flock.place_of(flier.graduate) else panic("it settled")
    effort = effort_in(now, spread, back, called)
    expect effort < 0 or effort < effort_in(now, spread, place, journey)
    return press
  }

  if words[0] != "Fly" {
    expect Spread.all.all(spread => effort_in(now, spread, place, journey) >= 0)
    return text
  }

  names_both = text.contains("wide") and text.contains("tight")
  expect text.starts_with("Fly {words[1]} for now") == (names_both or is_at_odds)

  later_width = if names_both { words[5] } else { words[1] }
  expect is_best_width(words[1], now, place, journey)
  expect is_best_width(later_width, later, place, journey)

  spread = Spread.from_name(words[1]) else panic("that isn't a width")
  rests = [now, later].all(wind => effort_in(wind, spread, place, journey) < 0)
  expect text.contains("let them rest") == (rests and words[1] == later_width)
  text
}

test "advice to a fading cap works in its own wind, and in the one that's coming to it" {
  set_time_limit(120s)
  var kinds = Set<Text>()

  // Route 493 is the first on which the best that can be done for a cap is to spare it.
  for number in List.filled_by(150, index => index + 1) + [493] {
    var journey = Journey.new(number, :doctor), ticker = empty_ticker(), shown = ""
    while journey.is_flying() {
      pilot.steer(edit journey, Spread.all[number % 4])
      if number % 3 > 0 { pilot.rotate(edit journey, 10 * (number % 3)) }

      before = copy journey
      journey.tick()
      ticker.tick(before, journey)
      if ticker.line(journey) == shown { continue }

      shown = ticker.line(journey)
      (name, some(text)) = shown.cut_text(" is nearly spent! ") else continue
      place = journey.flock.flying.find_where(flier => flier.graduate.first_name == name)
        else panic("{name} isn't flying")
      kinds.add(follow_advice(text, place, journey))
    }
  }

  expect kinds.size == 14
}
