import ./game { Game }

test "1, 2 and 3 choose the degree, and the instructions show it and explain the winds" {
  var game = Game.before_toss(7, each(Degree.all))
  (key, degree, choice, outlook) = each(
    ("1", Degree.bachelor, "[1 Bachelor's]", "Still air all the way."),
    ("2", Degree.master, "[2 Master's]", "3 headwinds and 1 crosswind,"),
    ("3", Degree.doctor, "[3 Doctorate]", "5 headwinds and 3 crosswinds,"),
  )

  game.press(key)
  expect game.screen.contains(choice) and game.screen.count("[") == 1
  expect game.screen.contains(outlook) and not game.screen.contains("…")
  expect game.screen.contains("«   A headwind") and game.screen.contains("↑ ↓ A crosswind")
  expect game.screen.contains("Press Space to toss") and game.screen.starts_with(" Commencement")

  game.press(" ")
  expect game.app == Game.new(7, degree).app
}

test "the instructions say who's spared the rough air, and fit between the top line and the keys" {
  lines = Game.before_toss(7, each(Degree.all)).screen.lines()
  expect lines[1].contains("╭") and lines[22].contains("╰")
  expect lines[7].contains("At Master's and Doctorate, red caps are spared rough air, unless all")
  expect lines[8].contains("that move are red. A cap that wears out settles on a statue.")
  expect lines[15].contains("P, Q     pause, quit") and lines[21].contains("Press Space to toss")
}

test "the instructions say what makes a cap red before they speak of red caps, and lose nothing" {
  screen = Game.before_toss(7, each(Degree.all)).screen
  inside = screen.lines()[2..22].map(line => "{line.split_text("│").get(1) else ""}")
  words = inside.join(" ").words().list().join(" ")
  expected = """
    The caps went up at commencement and decided to keep going.
    Lead all eleven south to Cape Gown, past steeples and squalls.
    The leader breaks the wind and tires fast.
    The others ride their neighbors' wakes, and the back of a wide V can rest.
    Trading places stirs up rough air, so pick your moment.
    A crown turns amber at half strength and red at a quarter.
    At Master's and Doctorate, red caps are spared rough air, unless all that move are red.
    A cap that wears out settles on a statue.
    ↑ ↓ steer the leader
    ← → narrow the V to fit a gap, or widen it to rest
    Space send the leader to the back
    Enter call the most tired cap to the back
    A to K call that cap to the back
    P, Q pause, quit
    """

  expect words.cut_text(" Degree ").0 == expected.replace("\n", " ")
}
