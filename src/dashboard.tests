// From the top of the screen down: the top line, the grass, the commentary's style and the roster.
import ./cells { Cell, text_of }
import ./degree { Degree }
import ./game { Game, fly_clumsily, grass_row, line_row, route_numbers, spot_of }

test "the top line shows how far the flock has come, and the V's width" {
  fly_clumsily(:bachelor, game => {
    top = game.screen.lines()[0]
    expect top.count("━") == 24 * game.app.journey.distance / 1440
    expect top.contains(" {game.app.journey.shape.spread.name} V ")
  })
}

table arrow_of(wind: Wind) -> Char? {
  :still     => none
  :headwind  => '«'
  :updraft   => '↑'
  :downdraft => '↓'
}

test "the track marks each windy leg, from before the toss to the end" {
  var game = Game.before_toss(7, each(Degree.all))
  for flown in 0..=24 {
    track = game.screen.lines()[0].char_list()[14..]
    expect track[flown] == '>' and track.count(char => char == '>') == 1
    for step in 0..24 {
      line = if step < flown { '━' } else { '─' }
      wind = game.app.journey.route.winds[step / 2]
      expect step == flown or track[step] == (arrow_of(wind) else line)
    }

    if flown == 0 { game.press(" ") }
    for _ in 0..60 { game.fly_on() }
    game.press("")
  }
}

test "the top line names the wind where the leader really is, beside the width and the count" {
  var game = Game.new(7, :doctor), names = Set<Text>(), lagging = 0
  while game.app.journey.is_flying() {
    journey = game.app.journey
    wind = journey.route.wind_at(journey.distance - 25 + spot_of(journey.flock.flying[0]).0)
    name = match wind {
      :still => "still air"
      :headwind => "headwind «"
      :updraft => "crosswind ↑"
      :downdraft => "crosswind ↓"
    }

    if journey.distance % 120 is 0..=9 | 119 {
      game.press("")
      ending = "Cape Gown {name} {journey.shape.spread.name} V {journey.flock.flying.size} aloft"
      expect game.screen.lines()[0].words().list().join(" ").ends_with(ending)
      names.add(name)
      if wind != journey.route.wind_at(journey.distance) { lagging += 1 }
    }

    game.fly_on()
  }

  expect names.size == 4 and lagging > 0
}

test "the route, the degree and the mile are shown during the flight" {
  number = each(7, Int.min_value())
  (degree, title) =
    each((Degree.bachelor, "Bachelor's"), (Degree.master, "Master's"), (Degree.doctor, "Doctorate"))
  var game = Game.new(number, degree)
  for mile in 0..=1440 by 144 {
    expect game.grass().ends_with("Route {number} · {title} · mile {mile}")
    for _ in 0..144 { game.fly_on() }
    game.press("")
  }
}

test "the mile goes by the point of the V while a new leader is still moving up" {
  var game = Game.new(1, :bachelor)
  game.wait(10)
  game.press(" ")
  game.wait(1)
  expect game.app.journey.flock.flying[0].column(11) == 7
  expect game.grass().ends_with("mile 11")
}

table warning_of(wind: Wind) -> Str? {
  :still     => none
  :headwind  => "Headwind ahead! Fly wide."
  :updraft   => "Crosswind ahead, from below! Fly tight."
  :downdraft => "Crosswind ahead, from above! Fly tight."
}

test "each wind's warning is on the screen for its thirty miles, whatever else is being told" {
  var rivals = Set<Urgency>()
  for number in 1..=6 {
    var game = Game.new(number, :doctor)
    while game.app.journey.is_flying() {
      journey = game.app.journey
      if journey.distance % 120 is 0 | 89 | 90 | 100 | 119 {
        game.press("")
        next = journey.route.winds.get(journey.distance / 120 + 1) else :still
        due = if journey.distance % 120 >= 90 { warning_of(next) } else { none }
        expect game.screen.count(" ahead") == if due is none { 0 } else { 1 }
        if due is some(text) {
          expect game.screen.lines()[grass_row..=line_row].any(line => line.starts_with(" {text}"))
          expect game.screen.contains("Route {number} · Doctorate")
          if game.app.ticker.story is some(story) and game.app.ticker.line(journey) != text {
            expect game.line() == game.app.ticker.line(journey)
            rivals.add(story.urgency())
          }
        }
      }

      if number % 2 == 0 { game.fly_on() } else { game.app.tick() }
    }
  }

  expect rivals.has(:farewell) and rivals.has(:warning)
}

test "a wind's warning goes on the grass while a red cap's has the line" {
  var game = Game.new(11, :master)
  for mile in 209..=240 {
    game.drift_to(mile)
    expect (game.line() == "Ada is nearly spent! Press A to call them back.") == (mile <= 238)
    expect game.grass().starts_with("Headwind ahead! Fly wide.") == (210 <= mile <= 239)
  }
}

test "a long route number makes way for a wind's warning, unless both fit" {
  var game = Game.new(Int.min_value(), :doctor)
  warning = "Crosswind ahead, from above! Fly tight."
  game.drift_to(100)
  expect game.grass().starts_with(warning)
  expect game.grass().trim_prefix(warning).trim() == "Doctorate · mile 100"

  game.session.resize((120, 24))
  game.press("")
  expect game.grass().starts_with(warning)
  expect game.grass().ends_with(" Route -9223372036854775808 · Doctorate · mile 100")

  game.session.resize((80, 24))
  game.drift_to(120)
  expect game.grass().ends_with("Route -9223372036854775808 · Doctorate · mile 120")
}

test "a short route number stays beside a wind's warning" {
  var game = Game.new(11, :master)
  game.drift_to(570)
  expect game.grass().starts_with("Crosswind ahead") and game.grass().contains("! Fly tight. ")
  expect game.grass().ends_with(" Route 11 · Master's · mile 570")
}

test "the grass has the whole of any route's number if there's room, and otherwise none of it" {
  degree = each(Degree.master, Degree.doctor)
  var gaps = Set<Int>()
  for number in route_numbers() {
    var game = Game.new(number, degree)
    while game.app.journey.is_flying() {
      game.app.tick()
      mile = game.app.journey.distance
      if mile % 120 != 110 { continue }

      for columns in [80, 81, 87, 92] {
        game.session.resize((columns, 24))
        game.press("")
        due = warning_of(game.app.journey.route.wind_at(mile + 30)) else ""
        warning = if game.line() == due or not game.app.journey.is_flying() { "" } else { due }
        short = "{degree.title} · mile {mile}"
        long = "Route {number} · {short}"

        // The row has a blank at each end, and keeps four cells for the mile.
        gap = columns - 2 - warning.size - long.char_count() - (4 - "{mile}".size)
        gaps.add(gap)

        // Its plain style tells it from a statue's plaque, which can have a digit too.
        milestone = cells.of(game.frame)[grass_row].filter(cell => cell.style == Style {})
        expect text_of(milestone).trim() == if gap > 0 { long } else { short }
        expect game.grass().starts_with(warning)
      }
    }
  }

  expect gaps.has(0) and gaps.has(1)
}

test "a warning stands out from the chatter" {
  var game = Game.new(1, :bachelor)
  expect not cells.of(game.frame)[line_row][1].style.bold

  while game.app.journey.flock.flying[0].condition() != :fading { game.app.tick() }
  game.press("")
  expect game.screen.contains("Ada is nearly spent!")
  expect cells.of(game.frame)[line_row][1].style == Style { color: :yellow, bold: true }
}

test "the roster shows who's tiring, who's resting and who has settled" {
  var game = Game.new(1, :bachelor)
  game.wait(1)
  expect game.screen.contains("Ada--  Bo-    Cleo-  Dev+ ") and game.screen.contains("11 aloft")

  while game.app.journey.flock.settled.is_empty() { game.app.tick() }
  game.press("")
  expect game.screen.lines()[22].starts_with(" statue █") and game.screen.contains("10 aloft")
  expect game.screen.contains("Ada can go no farther")
}

// How many eighths of a cell a bar fills.
fn bar_length(bar: [Cell]) -> Int {
  bar.sum(cell => "·▏▎▍▌▋▊▉█".char_list().find(cell.char) else panic("{cell.char} isn't in a bar"))
}

test "the roster gives each cap's own strength and trend, and marks the leader" {
  fly_clumsily(:bachelor, game => {
    shown = cells.of(game.frame)
    for index, graduate in Graduate.all {
      name = shown[21][1 + 7 * index..][..6]
      bar = shown[22][1 + 7 * index..][..6]
      place = game.app.journey.flock.place_of(graduate) else {
        expect text_of(name).trim() == graduate.first_name and text_of(bar) == "statue"
        continue
      }

      flier = game.app.journey.flock.flying[place]
      trend = match flier.effort {
        0..=9 => ""
        10..=69 => "-"
        else => if flier.effort < 0 { "+" } else { "--" }
      }

      expect text_of(name).trim() == graduate.first_name + trend
      expect name[0].style.reverse == (place == 0)
      expect bar_length(bar) == flier.strength.ceil_div(30_000 / 48)
      expect bar[0].style.color == match flier.condition() {
        :fresh => Color.green
        :tired => Color.yellow
        :fading => Color.red
      }
    }
  })
}
