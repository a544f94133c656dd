// Which story has the line, and for how long. That includes the warnings that red caps are owed.
import ./cap { Strength }
import ./degree { Degree }
import ./game { Game }
import ./journey { level_flight }
import ./player { Player }

pub fn empty_ticker() -> Ticker { Ticker {} }

// A ticker that had nothing to say, after it has followed this tick.
pub fn ticker_after(before: Journey, after: Journey) -> Ticker {
  var ticker = empty_ticker()
  ticker.tick(before, after)
  ticker
}

// The cap that this line says is nearly spent.
pub fn warned_of(line: Str) -> Graduate? {
  (name, some(_)) = line.cut_text(" is nearly spent!") else return none
  Graduate.all.first_where(each => each.first_name == name)
}

test "the toss has the line for the first thirty miles" {
  var game = Game.new(7, :bachelor)
  game.expect_line(0, 29, "The caps go up, and decide to keep going.")
  game.expect_line(30, 30, "")
}

test "a new leader is announced by name, for three seconds" {
  var game = Game.new(1, :bachelor)
  game.wait(10)
  game.press(" ")
  story = "{game.app.journey.flock.flying[0].graduate.first_name} takes the lead."
  game.wait(29)
  expect game.screen.contains(story)

  game.wait(1)
  expect not game.screen.contains(story)
}

test "a warning replaces the one before it" {
  var ticker = Ticker.new()
  ticker.offer(:struck(:ada))
  ticker.offer(:soaked(:bo))
  expect ticker.story == :soaked(:bo)
}

fn Ticker.tick_quietly(edit self) {
  journey = Journey.new(1, :bachelor)
  @tick(journey, journey)
}

test "a farewell isn't interrupted by chatter, and goes when it's been read" {
  var ticker = Ticker.new()
  ticker.offer(:farewell(:ada, :founder))
  ticker.offer(:new_leader(:bo))
  for _ in 1..reading_ticks { ticker.tick_quietly() }
  expect ticker.story == :farewell(:ada, :founder)

  ticker.tick_quietly()
  expect ticker.story is none
}

test "farewells don't queue" {
  var ticker = Ticker.new()
  ticker.offer(:farewell(:ada, :founder))
  ticker.offer(:farewell(:bo, :donor))
  expect ticker.story == :farewell(:bo, :donor)

  for _ in 0..reading_ticks { ticker.tick_quietly() }
  expect ticker.story is none
}

test "an owed warning takes the line from chatter at once" {
  var ticker = Ticker.new()
  ticker.tick(level_flight(:doctor, [(:hana, 7501)]), level_flight(:doctor, [(:hana, 7500)]))
  expect ticker.story == :nearly_spent(:hana)
}

test "a steeple can't take the line from a red cap's warning until that has had 15 ticks" {
  var game = Game.new(7, :bachelor)
  game.expect_line(584, 613, "Cleo is nearly spent! Press C to call them back.")
  game.expect_warning(620, 634, "Dev")
  game.expect_line(635, 635, "BONG! Ines has found a steeple.")
  while game.app.journey.flock.place_of(:dev) is not none {
    game.wait(1)
    expect not game.line().starts_with("Dev is nearly spent")
  }
}

test "warnings wait for a farewell, and then the weakest cap's goes first" {
  var game = Game.new(59, :master)
  game.expect_warning(649, 649, "Gus")
  game.drift_to(650)
  expect game.line().starts_with("Bo can go no farther")

  game.expect_line(650, 679, game.line())
  game.expect_warning(680, 685, "Gus")
  game.drift_to(686)
  expect game.line().starts_with("Gus can go no farther")

  game.expect_line(686, 715, game.line())
  game.expect_warning(716, 730, "Hana")
  game.expect_warning(731, 745, "Dev")
  game.expect_warning(746, 760, "Ines")
  game.expect_warning(761, 790, "Finn")
  game.expect_line(791, 791, "")
}

// The line after each tick, if the front caps have these strengths for these numbers of ticks.
fn lines_while(spells: [(Int, List<Strength>)]) -> List<Text> {
  var ticker = empty_ticker(), before = level_flight(:bachelor, []), lines = List<Text>()
  for (ticks, strengths) in spells {
    front = List.filled_by(strengths.size, place => (Graduate.all[place], strengths[place]))
    after = level_flight(:bachelor, front)
    for _ in 0..ticks {
      ticker.tick(before, after)
      lines.push(ticker.line(after))
      before = after
    }
  }

  lines
}

// The name that each story starts with, and how many ticks it has the line for.
fn turns(lines: [Text]) -> Text {
  names = lines.filter(line => line != "").map(line => "{line.cut(' ').0}")
  names.chunks_by(name => name).map(run => "{run[0]} {run.size}").join(", ")
}

test "of equally weak caps, the one whose place comes first is warned of first" {
  expect turns(lines_while([(70, [7000, 7000, 6999])])) == "Cleo 15, Ada 15, Bo 30"
}

test "a cap that recovers is owed nothing, and its warning stays like any other" {
  expect turns(lines_while([(5, [7000, 7500]), (40, [7000, 7501])])) == "Ada 30"
  expect turns(lines_while([(5, [7000, 7500]), (40, [7501, 7500])])) == "Ada 5, Bo 30"
  expect turns(lines_while([(5, [7500]), (40, [7501])])) == "Ada 30"
}

test "a cap that turns red again is owed a new warning, even if its last is still on the line" {
  expect turns(lines_while([(20, [7500]), (2, [7501]), (50, [7499, 7500])])) == "Ada 37, Bo 30"
}

fn red_caps(journey: Journey) -> List<Cap> {
  journey.flock.flying.filter(flier => flier.strength <= 7500 and journey.distance < 1440)
}

// A model of the rules for red caps' warnings. It only asks the game whether there's a new warning
// of another kind.
type Ledger {
  owed: List<Graduate> = [],
  warned_of: Graduate? = none,
  ticks_on_line: Int = 0,
  farewell_ticks_left: Int = 0,
}

fn Ledger.tick(edit self, before: Journey, after: Journey) {
  red = red_caps(after)
  if @ticks_on_line == 15 { @owed = @owed.filter(each => each != @warned_of) }
  @owed.retain(each => red.any(flier => flier.graduate == each))
  is_still_owed = @owed.any(each => each == @warned_of)
  for flier in red {
    if not red_caps(before).any(was => was.graduate == flier.graduate) {
      @owed.push(flier.graduate)
    }
  }

  has_lost_one = after.flock.flying.size < before.flock.flying.size
  @farewell_ticks_left = if has_lost_one { 30 } else { @farewell_ticks_left - 1 }
  @ticks_on_line += 1
  if @farewell_ticks_left > 0 {
    @warned_of = none
    return
  }

  if is_still_owed { return }

  waiting = red.filter(flier => @owed.has(flier.graduate)).sorted_by(flier => flier.strength)
  if waiting.first() is some(next) {
    @warned_of = next.graduate
    @ticks_on_line = 1
  } else if @ticks_on_line > 30 or news.between(before, after)?.urgency() == :warning {
    @warned_of = none
  }
}

test "however it's flown, every red cap gets the warning that it's owed, in its turn" (
  number: Int,
  degree: Degree,
  player: Player,
) {
  var ledger = Ledger {}
  player.fly(number, degree, (app, before) => {
    if before is some(earlier) { ledger.tick(earlier, app.journey) }
    line = app.ticker.line(app.journey)
    expect warned_of(line) == ledger.warned_of
    expect line.contains("can go no farther") == (ledger.farewell_ticks_left > 0)
  })
}
