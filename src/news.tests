import ./pilot

fn stories(each_tick: fn(edit Journey)) -> List<Text> {
  var told = List<Text>(), before = Journey.new(1)
  _ = pilot.play(1, (edit journey) => {
    each_tick(edit journey)
    if between(before, journey) is some(story) { told.push(story.text) }
    before = journey
  })

  told
}

test "a leader who's left at the front gets two warnings before they settle" {
  expect stories((edit journey) => pilot.steer(edit journey))[..3] == [
    "Ada is tiring at the front. Space brings up a new leader.",
    "Ada is nearly spent! Press A to call them back.",
    "Ada can go no farther, and makes for the General's Horse.",
  ]
}

test "steeples and squalls are reported only to a player who meets them" {
  careless = stories((edit _) => {}).join("\n")
  expect careless.contains("BONG!") and careless.contains("soaked")

  careful = stories((edit journey) => pilot.fly_well(edit journey)).join("\n")
  expect not careful.contains("BONG!") and not careful.contains("soaked")
  expect careful.contains("takes the lead") and careful.contains("Cape Gown!")
}

test "a farewell isn't interrupted by chatter, and goes when it's been read" {
  var ticker = Ticker.new("Hello")
  ticker.offer(Story { text: "Goodbye", urgency: :farewell })
  ticker.offer(Story { text: "Anyway", urgency: :chatter })
  for _ in 1..reading_ticks { ticker.tick() }
  expect ticker.story?.text == "Goodbye"

  ticker.tick()
  expect ticker.story is none
}

test "the player isn't told to call back a cap that's at the back already" {
  journey = Journey.new(1)
  expect advice(journey.flock.flying[8], journey) == "Press I to call them back."
  expect advice(journey.flock.flying[9], journey) == "Fly wide and level to let them rest."
}
