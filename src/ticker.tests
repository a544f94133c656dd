pub fn empty_ticker() -> Ticker { Ticker {} }

fn Ticker.tick_quietly(edit self) {
  journey = Journey.new(1)
  @tick(journey, journey)
}

test "a warning replaces the one before it" {
  var ticker = Ticker.new("Hello")
  ticker.offer(Story { text: "Look out", urgency: :warning })
  ticker.offer(Story { text: "Duck", urgency: :warning })
  expect ticker.story?.text == "Duck"
}

test "a farewell isn't interrupted by chatter, and goes when it's been read" {
  var ticker = Ticker.new("Hello")
  ticker.offer(Story { text: "Goodbye", urgency: :farewell })
  ticker.offer(Story { text: "Anyway", urgency: :chatter })
  for _ in 1..reading_ticks { ticker.tick_quietly() }
  expect ticker.story?.text == "Goodbye"

  ticker.tick_quietly()
  expect ticker.story is none
}

test "farewells don't queue" {
  var ticker = Ticker.new("Hello")
  ticker.offer(Story { text: "Goodbye", urgency: :farewell })
  ticker.offer(Story { text: "So long", urgency: :farewell })
  expect ticker.story?.text == "So long"

  for _ in 0..reading_ticks { ticker.tick_quietly() }
  expect ticker.story is none
}
