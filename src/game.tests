// The whole game for tests to play, by its keys and its screen, with no terminal.
import extra/term_ui as ui
import extra/tui { Frame }
import ./app { App }
import ./cap { Cap }
import ./degree { Degree }
import ./pilot
import ./view

pub const up = "\x1b[A"
pub const down = "\x1b[B"
pub const right = "\x1b[C"
pub const left = "\x1b[D"

// The screen's rows for the grass at the foot of the picture, and the line of commentary under it.
pub const grass_row = 19
pub const line_row = 20

pub data Game { app: App, session: ui.Session, frame: Frame = Frame.new((0, 0)), screen: Text = "" }

pub fn Game.before_toss(route_number: Int, degree: Degree) -> Game {
  var game = Game { app: App.new(route_number, degree), session: ui.Session.new((80, 24)) }
  game.press("")
  game
}

pub fn Game.new(route_number: Int, degree: Degree) -> Game {
  var game = Game.before_toss(route_number, degree)
  game.press(" ")
  game
}

pub fn Game.press(edit self, keys: Str) {
  @session.send_keys(keys)
  @frame = @session.render((edit provider) => with ui.View = edit provider { view.show(edit @app) })
  @screen = @frame.text()
}

pub fn Game.wait(edit self, ticks: Int) {
  for _ in 0..ticks {
    @session.advance(100ms)
    @press("")
  }
}

// Flies for a tick as the pilot that reads the winds would, with no screen.
pub fn Game.fly_on(edit self) {
  for command in pilot.commands(@app.journey, pilot.read_winds) { @app.obey(command) }
  @app.tick()
}

// Flies on to this mile without touching a key.
pub fn Game.drift_to(edit self, mile: Int) {
  for _ in @app.journey.distance..mile { @app.tick() }
  @press("")
  expect @app.journey.distance == mile
}

// Plays with no screen up to the roll call, without touching a key.
pub fn Game.drift_to_end(edit self) {
  while not @app.journey.is_over() { @app.tick() }
  @press("")
}

// Flies badly enough to meet every kind of trouble, and looks at the screen after each tick.
pub fn fly_clumsily(degree: Degree, look: fn(Game)) {
  var game = Game.new(6, degree)
  keys = [" ", up + up, "e", left + left, "\r", down + down + down, right + right, up]
  while game.app.journey.is_flying() {
    look(game)
    distance = game.app.journey.distance
    if distance % 20 == 0 { game.press(keys[distance / 20 % keys.size]) }
    game.wait(1)
  }
}

pub fn Game.order(self) -> Text {
  @app.journey.flock.flying.map(cap => "{cap.graduate.initial}").join("")
}

pub fn Game.row_of(self, initial: Str) -> Int? {
  @screen.lines().find_where(line => line.contains("▀{initial}▀"))
}

pub fn Game.grass(self) -> Text { @screen.lines()[grass_row].trim() }

pub fn Game.line(self) -> Text { @screen.lines()[line_row].trim() }

pub fn Game.expect_line(edit self, first_mile: Int, last_mile: Int, text: Str) {
  for mile in first_mile..=last_mile {
    @drift_to(mile)
    expect "{mile}: {@line()}" == "{mile}: {text}"
  }
}

// This doesn't look at the advice.
pub fn Game.expect_warning(edit self, first_mile: Int, last_mile: Int, name: Str) {
  for mile in first_mile..=last_mile {
    @drift_to(mile)
    expect "{mile}: {@line().cut('!').0}" == "{mile}: {name} is nearly spent"
  }
}

// The column and row of the screen where a cap's crown belongs. This doesn't use the game's own
// arithmetic, which decides both what's drawn and what hurts.
pub fn spot_of(flier: Cap) -> (Int, Int) {
  (25 - (flier.position.setback + 50) / 100, 16 - (flier.position.altitude + 50) / 100)
}

// Every length that a route's number can have.
pub fn route_numbers() -> List<Int> {
  List.filled_by(19, zeros => Int(10).pow(zeros)) + [Int.min_value()]
}
