// The keys, the clock and the window's size. Each part of the screen has its own module's tests.
import ./app { Command }
import ./cells { text_of }
import ./game { Game, down, left, right, up }
import ./pilot

test "the arrows steer the leader" {
  var game = Game.new(1, :bachelor)
  start = game.row_of("A") else panic("there's no leader")
  game.press(up + up)
  game.wait(4)
  expect game.row_of("A") == start - 2

  game.press(down)
  game.wait(2)
  expect game.row_of("A") == start - 1
}

test "the arrows narrow and widen the formation" {
  var game = Game.new(1, :bachelor)
  game.press(left + left + left)
  game.wait(6)
  expect game.row_of("J") == game.row_of("B")

  game.press(right)
  expect game.app.journey.shape.spread == :narrow
}

test "Space relieves the leader, a letter calls its cap, and Enter calls the most tired" {
  var game = Game.new(1, :bachelor)
  game.press(each("f", "F"))
  expect game.order() == "ABCDEHGJIFK"

  game.press(" ")
  expect game.order().find('A') is some(9) | some(10)

  game.wait(150)
  leader = game.app.journey.flock.flying[0].graduate
  game.press("\r")
  expect game.app.journey.flock.place_of(leader) is some(9) | some(10)
}

test "every letter calls its own cap, wherever that has got to" {
  var game = Game.new(1, :bachelor)
  called = each(Graduate.all)
  game.press(if called == :bo or called == :cleo { "de" } else { "bc" })
  expect game.app.journey.flock.place_of(called) is some(0..=8)

  game.press("{called.initial}")
  expect game.app.journey.flock.place_of(called) is some(9) | some(10)
}

test "Enter calls the weakest cap ahead of the last row, however many are flying" {
  var game = Game.new(1, :bachelor), sizes = Set<Int>(), places = Set<Int>()
  while game.app.journey.flock.flying.size > 1 {
    flying = game.app.journey.flock.flying
    last_row = if flying.size % 2 == 0 { flying.size - 1 } else { flying.size - 2 }
    weakest =
      flying[..last_row].find_min_by(flier => flier.strength) else panic("there's no leader")
    sizes.add(flying.size)
    places.add(weakest)

    game.press("\r")
    expect game.app.journey.flock.place_of(flying[weakest].graduate) is some(at) and at >= last_row
    for _ in 0..5 { game.app.tick() }
  }

  expect sizes.size >= 8 and places.size >= 8
}

fn key_for(command: Command) -> Text {
  match command {
    :climb => up
    :dive => down
    :widen => right
    :narrow => left
    :relieve_leader => " "
    :call_most_tired => "\r"
    :call(graduate) => "{graduate.initial}"
  }
}

test "the keys can do all that the test pilot does, and do nothing once the flock has arrived" {
  var game = Game.new(1, :bachelor)
  while game.app.journey.is_flying() {
    var wanted = copy game.app.journey
    pilot.fly_well(edit wanted)
    for command in pilot.commands(game.app.journey, pilot.fly_well) { game.press(key_for(command)) }
    expect game.app.journey == wanted

    game.app.tick()
  }

  arrived = game.app
  game.press(" \rabcdefghijk" + up + left)
  expect game.app == arrived

  game.wait(90)
  expect game.screen.contains("11 of 11 reached Cape Gown.") and game.screen.contains("Summa")
}

test "rough air lasts 1.6 seconds by the clock" {
  var game = Game.new(1, :bachelor)
  game.press(" ")
  for _ in 0..80 {
    expect game.app.journey.flock.flying[0].rough_ticks > 0
    game.session.advance(20ms)
    game.press("")
  }

  expect game.app.journey.flock.flying[0].rough_ticks == 0
}

// Whether everything but the best marks is as it would be if the program had just started.
fn is_like_new(game: Game, route_number: Int, degree: Degree) -> Bool {
  fresh = App.new(route_number, degree)
  (game.app.route_number, game.app.journey, game.app.ticker, game.app.phase, game.app.names_read())
    == (route_number, fresh.journey, fresh.ticker, fresh.phase, fresh.names_read())
}

test "after the roll call, R flies the same route again and N a new one, at the same degree" {
  degree = each(Degree.all)
  var game = Game.new(-5, degree)
  game.drift_to_end()
  game.press("r")
  expect is_like_new(game, -5, degree)

  game.press(" ")
  game.drift_to_end()
  Random.below.answer_next(4000)
  game.press("n")
  expect is_like_new(game, 4001, degree)
}

test "nothing moves until the toss, and the Space that starts it doesn't change the leader" {
  var game = Game.before_toss(1, :bachelor)
  game.wait(5)
  expect game.screen.contains("Press Space to toss") and not game.screen.contains("…")
  expect game.app.journey.distance == 0

  game.press(" ")
  game.wait(5)
  expect game.app.journey.distance == 5 and game.order() == "ABCDEFGHIJK"
}

test "P tosses the caps too" {
  var game = Game.before_toss(1, :bachelor)
  game.press("p")
  expect game.app == Game.new(1, :bachelor).app
}

test "the degree can't be changed after the toss, paused or not" {
  var game = Game.new(7, :master)
  game.wait(each(0, 5))
  game.press(each("", "p"))
  before = game.app
  game.press(each("1", "2", "3"))
  expect game.app == before
}

test "P stops the clock and the flight's keys" {
  var game = Game.new(1, :bachelor)
  game.wait(3)
  game.press("p")
  before = game.app
  game.press("b\r" + up + left)
  game.wait(10)
  expect game.app == before and game.screen.contains("Paused")

  game.press(each("p", " "))
  game.wait(1)
  expect game.app.journey.distance == 4
}

test "a pause hides nothing but the keys, and says how to fly on, even straight after the toss" {
  var game = Game.new(1, :bachelor)
  game.wait(each(0, 75))
  (flying, order) = (cells.of(game.frame), game.order())
  game.press("p")
  expect cells.of(game.frame)[..23] == flying[..23]
  expect game.screen.lines()[23].contains("Paused.  Press Space or P to fly on")

  game.press(each("p", " "))
  expect cells.of(game.frame) == flying and game.order() == order
}

test "the bottom row lists the keys, in flight and at the roll call" {
  var game = Game.new(7, :bachelor)
  expect game.screen.lines()[23].trim()
    == "↑↓ steer  ←→ width  Space new leader  Enter/A-K call back  P pause  Q quit"

  game.drift_to_end()
  expect game.screen.lines()[23].trim() == "R fly this route again  N new route  Q quit"
}

test "a window that's too small only asks for a larger one" {
  var game = Game.new(7, :bachelor)
  game.session.resize((79, 24))
  game.press("")
  expect game.screen.trim() == "Please make the window at least 80 by 24, or press Q to quit."
}

test "a taller window gets margins, and the top line spans a wider one" {
  var game = Game.new(7, :bachelor)
  game.session.resize((100, 30))
  game.press("")
  rows = cells.of(game.frame).map(row => text_of(row))
  expect rows.size == 30 and (rows[..3] + rows[27..]).all(row => row.is_blank())
  expect rows[3].starts_with(" Commencement") and rows[26].starts_with(" ↑↓ steer")
  expect rows[3].char_count() == 100 and rows[3].ends_with(" 11 aloft ")
}

test "the flock waits while the window is too small" {
  var game = Game.new(1, :bachelor)
  game.session.resize(each((79, 24), (80, 23), (1, 1)))
  game.press("")
  game.wait(10)
  expect game.app.journey.distance == 0

  game.session.resize((300, 90))
  game.press("")
  game.wait(2)
  expect game.app.journey.distance == 2 and game.screen.contains("▀A▀")
}

test "Q quits from every screen" {
  var game = Game.before_toss(1, :bachelor)
  match each(0..5) {
    0 => {}
    1 => game.press(" ")
    2 => game.session.resize((20, 5))
    3 => game.press(" p")
    else => {
      game.press(" ")
      game.drift_to_end()
    }
  }

  game.press("q")
  expect game.session.has_quit()
}

test "no mix of keys and waits breaks the screen or loses a cap" (
  number: Int,
  steps: List<(u8, u8)>,
) {
  var game = Game.new(number, :bachelor)
  for (choice, ticks) in steps.first_items(12) {
    events = game.session.active_events()
    game.session.send_event(events[choice % events.size])
    if game.app.phase == :running {
      for _ in 0..ticks { game.app.tick() }
    }

    game.press("")
    flying = game.app.journey.flock.flying.size
    expect game.screen.contains("Roll call") or game.screen.contains(" {flying} aloft")
  }
}
