import ./game { Game, route_numbers, up }
import ./pilot

fn screen_of(journey: Journey) -> List<Text> {
  var session = ui.Session.new((80, 23))
  frame = session.render((edit provider) => with ui.View = edit provider {
    show(journey, 1, class_size, 100)
  })

  frame.text().lines().map(row => "{row}")
}

test "each name is read once with its own landing, and the Registrar doesn't count as Cape Gown" {
  var has_met_registrar = false
  for number in 1..=10 {
    journey = pilot.play(number, :bachelor, (edit flown) => pilot.steer(edit flown))
    screen = screen_of(journey)
    for graduate in Graduate.all {
      answer = match journey.flock.settled.first_where(each => each.cap.graduate == graduate) {
        some(each) => "Settled on {each.statue.title}, mile {each.statue.column()}."
        none => "Here! On the beach at Cape Gown."
      }

      rows = screen.filter(row => row.contains(" {graduate.first_name} "))
      expect rows.size == 1 and rows[0].contains(answer)
    }

    arrivals = journey.flock.flying.size
    expect arrivals > 0 and screen.any(row => row.contains(" {arrivals} of 11 reached Cape Gown."))
    if journey.flock.settled.any(each => each.statue == :registrar) { has_met_registrar = true }
  }

  expect has_met_registrar
}

test verdict {
  0  => "The statues have never been so well educated."
  1  => "A pass is a pass."
  3  => "A pass is a pass."
  4  => "Graduated with honorable mention."
  6  => "Graduated with honorable mention."
  7  => "Cum laude!"
  8  => "Cum laude!"
  9  => "Magna cum laude!"
  10 => "Magna cum laude!"
  11 => "Summa cum laude! Not one cap left behind."
}

test "the roll call reads the names in turn, and says where each cap landed" {
  var game = Game.new(1, :bachelor)
  game.drift_to_end()
  game.wait(5)
  expect game.screen.contains("Ada   Mathematics .... Settled on the General's Horse, mile 320.")
  expect not game.screen.contains("Bo ") and not game.screen.contains("reached Cape Gown")

  game.press(" \ra" + up)
  game.wait(40)
  expect game.screen.contains("0 of 11 reached Cape Gown.")
  for each in game.app.journey.flock.settled {
    lines = game.screen.lines().filter(line => line.contains(" {each.cap.graduate.first_name} "))
    expect lines.size == 1 and lines[0].contains(each.statue.title)
  }
}

test "the roll call has the whole of any route's number" {
  number = each(route_numbers())
  var game = Game.new(number, :bachelor)
  game.drift_to_end()
  expect game.screen.contains("Roll call for route {number} (Bachelor's)")
}

test "the roll call ends with the count, the verdict and the mark" {
  var game = Game.new(7, :bachelor)
  game.drift_to_end()
  game.wait(44)
  rows = game.screen.lines()[..22].map(row => "{row.replace("│", "").trim()}")
  expect rows.filter(row => row != "").last_items(3) == [
    "1 of 11 reached Cape Gown.",
    "A pass is a pass.",
    "Mark: 5 out of 100. Best for this route and degree: 5.",
  ]
}

// Tosses the caps, flies them well or leaves them alone, and returns the roll call's last line.
fn last_line(edit game: Game, flies_well: Bool) -> Text {
  game.press(" ")
  while not game.app.journey.is_over() {
    if flies_well { game.fly_on() } else { game.app.tick() }
  }

  game.press("")
  expect not game.screen.contains("Mark")

  game.wait(44)
  expect not game.screen.contains("…")
  rows = game.screen.lines()[..22].map(line => line.replace("│", ""))
  last = rows.last_where(row => not row.is_blank()) else panic("the roll call is blank")
  last.trim()
}

fn marked(mark: Int, best: Int) -> Text {
  "Mark: {mark} out of 100. Best for this route and degree: {best}."
}

test "the roll call names the degree, and ends with the mark and the best for route and degree" {
  var game = Game.before_toss(7, :master)
  first = last_line(edit game, flies_well: true)
  mark = game.app.journey.mark()
  expect mark > 50 and first == marked(mark, mark)
  expect game.screen.contains("Roll call for route 7 (Master's)")

  game.press("r")
  expect last_line(edit game, flies_well: false) == marked(0, mark)

  game.press("r3")
  expect last_line(edit game, flies_well: false) == marked(0, 0)
  expect game.screen.contains("Roll call for route 7 (Doctorate)")

  Random.below.answer_next(4000)
  game.press("n2")
  expect last_line(edit game, flies_well: false) == marked(0, 0)

  Random.below.answer_next(6)
  game.press("n")
  expect last_line(edit game, flies_well: false) == marked(0, mark)
}

test "a better mark replaces the best, even if its roll call is skipped" {
  var game = Game.before_toss(1, :bachelor)
  expect last_line(edit game, flies_well: false) == marked(0, 0)

  game.press("r ")
  while not game.app.journey.is_over() { game.fly_on() }
  mark = game.app.journey.mark()
  game.press("")
  game.press("r")
  expect mark > 50 and last_line(edit game, flies_well: false) == marked(0, mark)
}
