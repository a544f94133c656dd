// These follow the commentary through whole flights, as a player would see it.
import random
import ./cap { Cap }
import ./pilot
import ./wind { Wind }

fn App.line(self) -> Text { @ticker.line(@journey) }

// The cap that the line says is nearly spent.
fn App.warned_of(self) -> Graduate? {
  (name, some(_)) = @line().cut_text(" is nearly spent!") else return none
  Graduate.all.first_where(each => each.first_name == name)
}

// A player may steer as the test pilot does, and waits about `patience` ticks between stray keys.
data Player { steers: Bool, patience: u8, seed: Int }

fn Player.commands(self, journey: Journey, edit rng: random.Rng) -> List<Command> {
  var commands: List<Command> = if @steers { pilot.commands(journey, pilot.steer) } else { [] }
  if rng.below(Int(@patience) + 1) == 0 {
    call = Command.call(Graduate.all[rng.below(class_size)])
    strays = [call, :relieve_leader, :call_most_tired, :climb, :dive, :widen, :narrow]
    commands.push(strays[rng.below(strays.size)])
  }

  commands
}

// Flies to the roll call, and looks after each key and each tick. After a tick, `look` also gets
// the journey as it was before.
fn Player.fly(self, number: Int, degree: Degree, look: fn(App, Journey?)) {
  var app = App.new(number, degree), rng = random.new(@seed)
  while not app.journey.is_over() {
    for command in @commands(app.journey, edit rng) {
      app.obey(command)
      look(app, none)
    }

    before = copy app.journey
    app.tick()
    look(app, before)
  }
}

fn red_caps(journey: Journey) -> List<Cap> {
  journey.flock.flying.filter(flier => flier.strength <= 7500 and journey.distance < 1440)
}

// A model of the rules for red caps' warnings. It only asks the game whether there's a new warning
// of another kind.
type Ledger {
  owed: List<Graduate> = [],
  warned_of: Graduate? = none,
  ticks_on_line: Int = 0,
  farewell_ticks_left: Int = 0,
}

fn Ledger.tick(edit self, before: Journey, after: Journey) {
  red = red_caps(after)
  if @ticks_on_line == 15 { @owed = @owed.filter(each => each != @warned_of) }
  @owed.retain(each => red.any(flier => flier.graduate == each))
  is_still_owed = @owed.any(each => each == @warned_of)
  for flier in red {
    if not red_caps(before).any(was => was.graduate == flier.graduate) {
      @owed.push(flier.graduate)
    }
  }

  has_lost_one = after.flock.flying.size < before.flock.flying.size
  @farewell_ticks_left = if has_lost_one { 30 } else { @farewell_ticks_left - 1 }
  @ticks_on_line += 1
  if @farewell_ticks_left > 0 {
    @warned_of = none
    return
  }

  if is_still_owed { return }

  waiting = red.filter(flier => @owed.has(flier.graduate)).sorted_by(flier => flier.strength)
  if waiting.first() is some(next) {
    @warned_of = next.graduate
    @ticks_on_line = 1
  } else if @ticks_on_line > 30 or news.between(before, after)?.urgency() == :warning {
    @warned_of = none
  }
}

test "however it's flown, every red cap gets the warning that it's owed, in its turn" (
  number: Int,
  degree: Degree,
  player: Player,
) {
  var ledger = Ledger {}
  player.fly(number, degree, (app, before) => {
    if before is some(earlier) { ledger.tick(earlier, app.journey) }
    expect app.warned_of() == ledger.warned_of
    expect app.line().contains("can go no farther") == (ledger.farewell_ticks_left > 0)
  })
}

fn suited_width(wind: Wind) -> Str {
  if wind is :updraft | :downdraft { "tight" } else { "wide" }
}

// news.tests checks that advice works if it's followed. This checks that it's about the present.
fn App.check_advice(self, graduate: Graduate) {
  var called = copy self
  called.obey(:call(graduate))
  can_call = called.journey != @journey
  expect @line().ends_with("{graduate.initial} to call them back.") == can_call
  expect @line().size < 80

  (flying, route, point) = (@journey.flock.flying, @journey.route, @journey.distance)
  flier = flying.first_where(each => each.graduate == graduate) else panic("it has settled")
  mile = flier.column(point)
  width = suited_width(route.wind_at(mile))
  does_width_help = if can_call { route.wind_at(mile) != :still } else { flying.size > 3 }
  if point == 1440 or not does_width_help {
    expect not @line().contains("Fly")
    return
  }

  // The winds that the point of the V is in or is being warned of, and the cap's own next one.
  var ahead = [route.wind_at(point), route.wind_at(point + 30)].filter(wind => wind != :still)
  if not can_call { ahead.push(route.wind_at(min(mile + 30, 1439))) }
  expect @line().contains("! Fly {width}")
  expect @line().contains("{width} for now") == ahead.any(wind => suited_width(wind) != width)
}

test "however it's flown, the advice on the line fits where its cap is now" (
  number: Int,
  degree: Degree,
  player: Player,
) {
  player.fly(number, degree, (app, _) => {
    if app.warned_of() is some(graduate) { app.check_advice(graduate) }
    if app.line().cut_text(" is tiring at the front.") is (name, some(_)) {
      flying = app.journey.flock.flying
      expect app.journey.is_flying() and flying.size > 1 and flying[0].graduate.first_name == name
    }
  })
}

test "at Cape Gown, a warning stays out its time without advice" {
  var lines = List<Text>()
  Player { steers: true, patience: 255, seed: 1 }.fly(1, :bachelor, (app, _) => {
    if app.journey.distance == 1440 { lines.push_unique(app.line()) }
  })

  expect lines == ["Kofi is nearly spent!", ""]
}
