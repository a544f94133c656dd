import ./app { Command }
import ./cells { text_of }
import ./game { Game, down, left, right, route_numbers, up }
import ./pilot

test "the arrows steer the leader" {
  var game = Game.new(1)
  start = game.row_of("A") else panic("there's no leader")
  game.press(up + up)
  game.wait(4)
  expect game.row_of("A") == start - 2

  game.press(down)
  game.wait(2)
  expect game.row_of("A") == start - 1
}

test "the arrows narrow and widen the formation" {
  var game = Game.new(1)
  game.press(left + left + left)
  game.wait(6)
  expect game.row_of("J") == game.row_of("B")

  game.press(right)
  expect game.app.journey.shape.spread == :narrow
}

test "Space relieves the leader, a letter calls its cap, and Enter calls the most tired" {
  var game = Game.new(1)
  game.press(each("f", "F"))
  expect game.order() == "ABCDEHGJIFK"

  game.press(" ")
  expect game.order().find('A') is some(9) | some(10)

  game.wait(150)
  leader = game.app.journey.flock.flying[0].graduate
  game.press("\r")
  expect game.app.journey.flock.place_of(leader) is some(9) | some(10)
}

test "every letter calls its own cap, wherever that has got to" {
  var game = Game.new(1)
  called = each(Graduate.all)
  game.press(if called == :bo or called == :cleo { "de" } else { "bc" })
  expect game.app.journey.flock.place_of(called) is some(0..=8)

  game.press("{called.initial}")
  expect game.app.journey.flock.place_of(called) is some(9) | some(10)
}

test "Enter calls the weakest cap ahead of the last row, however many are flying" {
  var game = Game.new(1), sizes = Set<Int>(), places = Set<Int>()
  while game.app.journey.flock.flying.size > 1 {
    flying = game.app.journey.flock.flying
    last_row = if flying.size % 2 == 0 { flying.size - 1 } else { flying.size - 2 }
    weakest =
      flying[..last_row].find_min_by(flier => flier.strength) else panic("there's no leader")
    sizes.add(flying.size)
    places.add(weakest)

    game.press("\r")
    expect game.app.journey.flock.place_of(flying[weakest].graduate) is some(at) and at >= last_row
    for _ in 0..5 { game.app.tick() }
  }

  expect sizes.size >= 8 and places.size >= 8
}

fn key_for(command: Command) -> Text {
  match command {
    :climb => up
    :dive => down
    :widen => right
    :narrow => left
    :relieve_leader => " "
    :call_most_tired => "\r"
    :call(graduate) => "{graduate.initial}"
  }
}

test "the keys can do all that the test pilot does, and do nothing once the flock has arrived" {
  var game = Game.new(1)
  while game.app.journey.is_flying() {
    var wanted = copy game.app.journey
    pilot.fly_well(edit wanted)
    for command in pilot.commands(game.app.journey, pilot.fly_well) { game.press(key_for(command)) }
    expect game.app.journey == wanted

    game.app.tick()
  }

  arrived = game.app
  game.press(" \rabcdefghijk" + up + left)
  expect game.app == arrived

  game.wait(90)
  expect game.screen.contains("11 of 11 reached Cape Gown.") and game.screen.contains("Summa")
}

test "rough air lasts 1.6 seconds by the clock" {
  var game = Game.new(1)
  game.press(" ")
  for _ in 0..80 {
    expect game.app.journey.flock.flying[0].rough_ticks > 0
    game.session.advance(20ms)
    game.press("")
  }

  expect game.app.journey.flock.flying[0].rough_ticks == 0
}

test "the roll call has the whole of any route's number" {
  number = each(route_numbers())
  var game = Game.new(number)
  game.drift_to_end()
  expect game.screen.contains("Roll call for route {number} (Bachelor's)")
}

test "the roll call reads the names in turn, and says where each cap landed" {
  var game = Game.new(1)
  game.drift_to_end()
  game.wait(5)
  expect game.screen.contains("Ada   Mathematics .... Settled on the General's Horse, mile 320.")
  expect not game.screen.contains("Bo ") and not game.screen.contains("reached Cape Gown")

  game.press(" \ra" + up)
  game.wait(40)
  expect game.screen.contains("0 of 11 reached Cape Gown.")
  for each in game.app.journey.flock.settled {
    lines = game.screen.lines().filter(line => line.contains(" {each.cap.graduate.first_name} "))
    expect lines.size == 1 and lines[0].contains(each.statue.title)
  }
}

// Whether everything but the best marks is as it would be if the program had just started.
fn is_like_new(game: Game, route_number: Int, degree: Degree) -> Bool {
  fresh = App.new(route_number, degree)
  (game.app.route_number, game.app.journey, game.app.ticker, game.app.phase, game.app.names_read())
    == (route_number, fresh.journey, fresh.ticker, fresh.phase, fresh.names_read())
}

test "after the roll call, R flies the same route again and N a new one, at the same degree" {
  degree = each(Degree.all)
  var game = Game.new(-5, degree)
  game.drift_to_end()
  game.press("r")
  expect is_like_new(game, -5, degree)

  game.press(" ")
  game.drift_to_end()
  Random.below.answer_next(4000)
  game.press("n")
  expect is_like_new(game, 4001, degree)
}

// Tosses the caps, flies them well or leaves them alone, and returns the roll call's last line.
fn last_line(edit game: Game, flies_well: Bool) -> Text {
  game.press(" ")
  while not game.app.journey.is_over() {
    if flies_well { game.fly_on() } else { game.app.tick() }
  }

  game.press("")
  expect not game.screen.contains("Mark")

  game.wait(44)
  expect not game.screen.contains("…")
  rows = game.screen.lines()[..22].map(line => line.replace("│", ""))
  last = rows.last_where(row => not row.is_blank()) else panic("the roll call is blank")
  last.trim()
}

fn marked(mark: Int, best: Int) -> Text {
  "Mark: {mark} out of 100. Best for this route and degree: {best}."
}

test "the roll call names the degree, and ends with the mark and the best for route and degree" {
  var game = Game.before_toss(7, :master)
  first = last_line(edit game, flies_well: true)
  mark = game.app.journey.mark()
  expect mark > 50 and first == marked(mark, mark)
  expect game.screen.contains("Roll call for route 7 (Master's)")

  game.press("r")
  expect last_line(edit game, flies_well: false) == marked(0, mark)

  game.press("r3")
  expect last_line(edit game, flies_well: false) == marked(0, 0)
  expect game.screen.contains("Roll call for route 7 (Doctorate)")

  Random.below.answer_next(4000)
  game.press("n2")
  expect last_line(edit game, flies_well: false) == marked(0, 0)

  Random.below.answer_next(6)
  game.press("n")
  expect last_line(edit game, flies_well: false) == marked(0, mark)
}

test "the roll call ends with the count, the verdict and the mark" {
  var game = Game.new(7)
  game.drift_to_end()
  game.wait(44)
  rows = game.screen.lines()[..22].map(row => "{row.replace("│", "").trim()}")
  expect rows.filter(row => row != "").last_items(3) == [
    "1 of 11 reached Cape Gown.",
    "A pass is a pass.",
    "Mark: 5 out of 100. Best for this route and degree: 5.",
  ]
}

test "a better mark replaces the best, even if its roll call is skipped" {
  var game = Game.before_toss(1)
  expect last_line(edit game, flies_well: false) == marked(0, 0)

  game.press("r ")
  while not game.app.journey.is_over() { game.fly_on() }
  mark = game.app.journey.mark()
  game.press("")
  game.press("r")
  expect mark > 50 and last_line(edit game, flies_well: false) == marked(0, mark)
}

test "nothing moves until the toss, and the Space that starts it doesn't change the leader" {
  var game = Game.before_toss(1)
  game.wait(5)
  expect game.screen.contains("Press Space to toss") and not game.screen.contains("…")
  expect game.app.journey.distance == 0

  game.press(" ")
  game.wait(5)
  expect game.app.journey.distance == 5 and game.order() == "ABCDEFGHIJK"
}

test "P tosses the caps too" {
  var game = Game.before_toss(1)
  game.press("p")
  expect game.app == Game.new(1).app
}

test "1, 2 and 3 choose the degree, and the instructions show it and explain the winds" {
  var game = Game.before_toss(7, each(Degree.all))
  (key, degree, choice, outlook) = each(
    ("1", Degree.bachelor, "[1 Bachelor's]", "Still air all the way."),
    ("2", Degree.master, "[2 Master's]", "3 headwinds and 1 crosswind,"),
    ("3", Degree.doctor, "[3 Doctorate]", "5 headwinds and 3 crosswinds,"),
  )

  game.press(key)
  expect game.screen.contains(choice) and game.screen.count("[") == 1
  expect game.screen.contains(outlook) and not game.screen.contains("…")
  expect game.screen.contains("«   A headwind") and game.screen.contains("↑ ↓ A crosswind")
  expect game.screen.contains("Press Space to toss") and game.screen.starts_with(" Commencement")

  game.press(" ")
  expect game.app == Game.new(7, degree).app
}

test "the instructions say who's spared the rough air, and fit between the top line and the keys" {
  lines = Game.before_toss(7, each(Degree.all)).screen.lines()
  expect lines[1].contains("╭") and lines[22].contains("╰")
  expect lines[7].contains("At Master's and Doctorate, red caps are spared rough air, unless all")
  expect lines[8].contains("that move are red. A cap that wears out settles on a statue.")
  expect lines[15].contains("P, Q     pause, quit") and lines[21].contains("Press Space to toss")
}

test "the instructions say what makes a cap red before they speak of red caps, and lose nothing" {
  screen = Game.before_toss(7, each(Degree.all)).screen
  inside = screen.lines()[2..22].map(line => "{line.split_text("│").get(1) else ""}")
  words = inside.join(" ").words().list().join(" ")
  expected = """
    The caps went up at commencement and decided to keep going.
    Lead all eleven south to Cape Gown, past steeples and squalls.
    The leader breaks the wind and tires fast.
    The others ride their neighbors' wakes, and the back of a wide V can rest.
    Trading places stirs up rough air, so pick your moment.
    A crown turns amber at half strength and red at a quarter.
    At Master's and Doctorate, red caps are spared rough air, unless all that move are red.
    A cap that wears out settles on a statue.
    ↑ ↓ steer the leader
    ← → narrow the V to fit a gap, or widen it to rest
    Space send the leader to the back
    Enter call the most tired cap to the back
    A to K call that cap to the back
    P, Q pause, quit
    """

  expect words.cut_text(" Degree ").0 == expected.replace("\n", " ")
}

test "the degree can't be changed after the toss, paused or not" {
  var game = Game.new(7, :master)
  game.wait(each(0, 5))
  game.press(each("", "p"))
  before = game.app
  game.press(each("1", "2", "3"))
  expect game.app == before
}

test "P stops the clock and the flight's keys" {
  var game = Game.new(1)
  game.wait(3)
  game.press("p")
  before = game.app
  game.press("b\r" + up + left)
  game.wait(10)
  expect game.app == before and game.screen.contains("Paused")

  game.press(each("p", " "))
  game.wait(1)
  expect game.app.journey.distance == 4
}

test "a pause hides nothing but the keys, and says how to fly on, even straight after the toss" {
  var game = Game.new(1)
  game.wait(each(0, 75))
  (flying, order) = (cells.of(game.frame), game.order())
  game.press("p")
  expect cells.of(game.frame)[..23] == flying[..23]
  expect game.screen.lines()[23].contains("Paused.  Press Space or P to fly on")

  game.press(each("p", " "))
  expect cells.of(game.frame) == flying and game.order() == order
}

test "the bottom row lists the keys, in flight and at the roll call" {
  var game = Game.new(7)
  expect game.screen.lines()[23].trim()
    == "↑↓ steer  ←→ width  Space new leader  Enter/A-K call back  P pause  Q quit"

  game.drift_to_end()
  expect game.screen.lines()[23].trim() == "R fly this route again  N new route  Q quit"
}

test "a window that's too small only asks for a larger one" {
  var game = Game.new(7)
  game.session.resize((79, 24))
  game.press("")
  expect game.screen.trim() == "Please make the window at least 80 by 24, or press Q to quit."
}

test "a taller window gets margins, and the top line spans a wider one" {
  var game = Game.new(7)
  game.session.resize((100, 30))
  game.press("")
  rows = cells.of(game.frame).map(row => text_of(row))
  expect rows.size == 30 and (rows[..3] + rows[27..]).all(row => row.is_blank())
  expect rows[3].starts_with(" Commencement") and rows[26].starts_with(" ↑↓ steer")
  expect rows[3].char_count() == 100 and rows[3].ends_with(" 11 aloft ")
}

test "the flock waits while the window is too small" {
  var game = Game.new(1)
  game.session.resize(each((79, 24), (80, 23), (1, 1)))
  game.press("")
  game.wait(10)
  expect game.app.journey.distance == 0

  game.session.resize((300, 90))
  game.press("")
  game.wait(2)
  expect game.app.journey.distance == 2 and game.screen.contains("▀A▀")
}

test "Q quits from every screen" {
  var game = Game.before_toss(1)
  match each(0..5) {
    0 => {}
    1 => game.press(" ")
    2 => game.session.resize((20, 5))
    3 => game.press(" p")
    else => {
      game.press(" ")
      game.drift_to_end()
    }
  }

  game.press("q")
  expect game.session.has_quit()
}

test "no mix of keys and waits breaks the screen or loses a cap" (
  number: Int,
  steps: List<(u8, u8)>,
) {
  var game = Game.new(number)
  for (choice, ticks) in steps.first_items(12) {
    events = game.session.active_events()
    game.session.send_event(events[choice % events.size])
    if game.app.phase == :running {
      for _ in 0..ticks { game.app.tick() }
    }

    game.press("")
    flying = game.app.journey.flock.flying.size
    expect game.screen.contains("Roll call") or game.screen.contains(" {flying} aloft")
  }
}
