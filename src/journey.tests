import ./pilot

fn Journey.arrivals(self) -> Int { @roll_call().count(((_, landing)) => landing == :cape_gown) }

test "any route can be flown to its end without touching a steeple or a squall" (number: Int) {
  journey = pilot.play(number, (edit flown) => {
    pilot.fly_well(edit flown)
    expect flown.flock.flying.all(cap => cap.air(flown.route, flown.distance) == :calm)
  })

  expect journey.arrivals() > 0
}

test "a careful player touches nothing, and brings the whole class home" {
  journey = pilot.play(each(1..=20), (edit flown) => {
    pilot.fly_well(edit flown)
    expect flown.flock.flying.all(cap => cap.air(flown.route, flown.distance) == :calm)
  })

  expect journey.arrivals() == class_size
}

test "a player who steers well but never trades places loses most of the class" {
  journey = pilot.play(each(1..=5), (edit flown) => pilot.steer(edit flown))
  expect 0 < journey.arrivals() <= class_size / 2
}

test "a player who never stops trading places does worse than one who waits" {
  journey = pilot.play(each(1..=5), (edit flown) => {
    pilot.steer(edit flown)
    if flown.is_flying() and flown.distance % 5 == 0 { flown.call_back(0) }
  })

  expect journey.arrivals() == 0
}

test "left alone, everyone ends up on a statue, and the journey stops at the last of them" {
  journey = pilot.play(each(1..=5), (edit _) => {})
  expect journey.arrivals() == 0
  expect journey.flock.settled.map(each => each.statue.column()).max() == journey.distance
}

test "places can't be traded after the flock has arrived" {
  var journey = pilot.play(1, (edit flown) => pilot.fly_well(edit flown))
  before = journey.flock
  journey.call_back(0)
  expect journey.flock == before
}

type Move = climb | dive | widen | narrow | call(u8) | wait(u8)

test "however it's played, the roll call has everyone, and no cap turned back for a statue" (
  number: Int,
  moves: List<Move>,
) {
  var journey = Journey.new(number)
  for move in moves {
    flying = journey.flock.flying.size
    match move {
      :climb => journey.shape.climb()
      :dive => journey.shape.dive()
      :widen => journey.shape.widen()
      :narrow => journey.shape.narrow()
      :call(pick) => if flying > 0 { journey.call_back(pick % flying) }
      :wait(ticks) => for _ in 0..ticks { journey.tick() }
    }
  }

  while not journey.is_over() { journey.tick() }

  expect journey.roll_call().map(entry => entry.0) == Graduate.all
  expect journey.arrivals() == 0 or journey.distance == route.length
  for each in journey.flock.settled {
    expect each.cap.column(each.distance) <= each.statue.column() <= journey.distance
  }
}
