pub fn empty_ticker() -> Ticker { Ticker {} }

fn Ticker.tick_quietly(edit self) {
  journey = Journey.new(1)
  @tick(journey, journey)
}

test "a warning replaces the one before it" {
  var ticker = Ticker.new()
  ticker.offer(:struck(:ada))
  ticker.offer(:soaked(:bo))
  expect ticker.story == :soaked(:bo)
}

test "a farewell isn't interrupted by chatter, and goes when it's been read" {
  var ticker = Ticker.new()
  ticker.offer(:farewell(:ada, :founder))
  ticker.offer(:new_leader(:bo))
  for _ in 1..reading_ticks { ticker.tick_quietly() }
  expect ticker.story == :farewell(:ada, :founder)

  ticker.tick_quietly()
  expect ticker.story is none
}

test "farewells don't queue" {
  var ticker = Ticker.new()
  ticker.offer(:farewell(:ada, :founder))
  ticker.offer(:farewell(:bo, :donor))
  expect ticker.story == :farewell(:bo, :donor)

  for _ in 0..reading_ticks { ticker.tick_quietly() }
  expect ticker.story is none
}
