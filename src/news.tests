// Which stories are found, and when.
import ./game { Game }
import ./pilot
import ./ticker { ticker_after }

fn stories(each_tick: fn(edit Journey)) -> List<Text> {
  var texts = List<Text>(), before = Journey.new(1, :bachelor)
  _ = pilot.play(1, :bachelor, (edit journey) => {
    each_tick(edit journey)
    text = ticker_after(before, journey).line(journey)
    if text != "" { texts.push(text) }
    before = journey
  })

  texts
}

test "a leader who's left at the front gets two warnings before they settle" {
  expect stories((edit journey) => pilot.steer(edit journey))[..3] == [
    "Ada is tiring at the front. Space brings up a new leader.",
    "Ada is nearly spent! Press A to call them back.",
    "Ada can go no farther, and makes for the General's Horse.",
  ]
}

test "steeples and squalls are reported only to a player who meets them" {
  careless = stories((edit _) => {}).join("\n")
  expect careless.contains("BONG!") and careless.contains("soaked")

  careful = stories((edit journey) => pilot.fly_well(edit journey)).join("\n")
  expect not careful.contains("BONG!") and not careful.contains("soaked")
  expect careful.contains("takes the lead") and careful.contains("Cape Gown!")
}

// The openings of the most pressing stories that are true of this tick.
fn due(before: Journey, after: Journey) -> List<Text> {
  farewells = after.flock.settled[before.flock.settled.size..].map(each => {
    "{each.cap.graduate.first_name} can go no farther, and makes for {each.statue.title}."
  })

  var struck = List<Text>(), spent = List<Text>(), soaked = List<Text>()
  for was in before.flock.flying {
    now = after.flock.flying.first_where(flier => flier.graduate == was.graduate) else continue
    name = now.graduate.first_name
    air = now.air(after.route, after.distance)
    is_new_air = air != was.air(before.route, before.distance)
    if is_new_air and air == :steeple { struck.push("BONG! {name} ") }
    if after.is_flying() and now.strength <= 7500 < was.strength {
      spent.push("{name} is nearly spent!")
    }

    if is_new_air and air == :squall { soaked.push("{name} is getting soaked.") }
  }

  [farewells, spent, struck, soaked].first_where(openings => not openings.is_empty()) else []
}

test "every tick in which any cap gets into trouble is reported, and no other is" {
  var journey = Journey.new(each(1..=5), :bachelor)
  while journey.is_flying() {
    before = journey
    journey.tick()
    openings = due(before, journey)
    ticker = ticker_after(before, journey)
    if ticker.story is some(story) and story.urgency() != :chatter {
      expect openings.any(opening => ticker.line(journey).starts_with(opening))
    } else {
      expect openings.is_empty()
    }
  }
}

test "a cap that fades as it arrives isn't to be called back, and the arrival is announced" {
  var journey = Journey.new(41, :bachelor), before = copy journey
  while journey.is_flying() {
    pilot.steer(edit journey)
    before = journey
    journey.tick()
  }

  expect before.flock.flying.any(flier => flier.graduate == :ines and flier.condition() != :fading)
  expect journey.flock.flying.any(flier => flier.graduate == :ines and flier.condition() == :fading)
  expect ticker_after(before, journey).line(journey) == "Cape Gown! Tassels to the left, everyone."
}

test "each windy leg is announced once, thirty miles ahead, even as the lead changes" {
  var journey = Journey.new(7, :doctor), miles = List<Int>()
  while journey.is_flying() {
    before = copy journey
    pilot.read_winds(edit journey)
    if journey.distance % 120 == 91 { journey.call_back(0) }
    journey.tick()
    ticker = ticker_after(before, journey)
    if ticker.line(journey).contains("wind ahead") {
      expect ticker.story?.urgency() == :warning
      miles.push(journey.distance)
    }
  }

  var expected = List<Int>()
  for leg, wind in journey.route.winds {
    if wind != :still { expected.push(120 * leg - 30) }
  }

  expect miles == expected and miles.size == 8
}

test "a headwind from mile 120 is announced in the commentary at mile 90" {
  var number = 1
  while Journey.new(number, :master).route.winds[1..3] != [:headwind, :still] { number += 1 }

  var game = Game.new(number, :master)
  for _ in 0..89 { game.fly_on() }
  game.press("")
  expect not game.screen.contains("ahead")

  game.wait(1)
  expect game.line() == "Headwind ahead! Fly wide."
}
