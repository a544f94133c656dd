import ./pilot
import ./route { Passage, open_sky }
import ./sky { Position }
import ./wind { Wind }

// Eleven caps in their starting places, in open sky. The chosen caps have these strengths, and any
// that has none has settled. Other modules' tests use this too, since they can't build a Journey.
pub fn level_flight(
  degree: Degree,
  chosen: [(Graduate, Strength)],
  others: Strength = 20_000,
  winds: [Wind] = [],
) -> Journey {
  var strengths = List.filled(class_size, others)
  for (graduate, strength) in chosen { strengths[Int(graduate)] = strength }

  start = Journey.new(1, degree)
  var flock = Flock.new(start.shape, strengths)
  flock.settle_exhausted(0, degree)
  Journey { ..start, route: Route { passages: [], winds }, flock }
}

pub fn at_mile(journey: Journey, mile: Distance) -> Journey {
  Journey { ..journey, distance: mile }
}

fn Journey.arrivals(self) -> Int { @roll_call().count(((_, landing)) => landing == :cape_gown) }

fn Journey.place_of(self, graduate: Graduate) -> Size {
  @flock.place_of(graduate) else panic("that cap has settled")
}

fn Journey.cap_of(self, graduate: Graduate) -> cap.Cap { @flock.flying[@place_of(graduate)] }

fn Journey.fly_for(edit self, ticks: Int) {
  for _ in 0..ticks { @tick() }
}

test "any route can be flown to its end without touching a steeple or a squall" (number: Int) {
  journey = pilot.play(number, :bachelor, (edit flown) => {
    pilot.fly_well(edit flown)
    expect flown.flock.flying.all(cap => cap.air(flown.route, flown.distance) == :calm)
  })

  expect journey.arrivals() > 0
}

fn passages_within_reach() -> List<Passage> {
  var passages = List<Passage>()
  for floor in 0..=sky.levels {
    for roof in floor + route.min_gap..=sky.levels { passages.push(Passage { floor, roof }) }
  }

  passages.filter(passage => passage.is_within_reach())
}

// Adds this passage to the route, and steers until the pilot would turn to the one after it.
fn Journey.fly_through(edit self, passage: Passage) {
  @route.passages.push(passage)
  while @distance + pilot.lookahead < @route.passages.size * route.stretch {
    pilot.steer(edit self)
    @tick()
    expect @flock.flying.count(cap => cap.air(@route, @distance) == :calm) == class_size
  }
}

fn first_meeting(passage: Passage) -> Journey {
  var journey = Journey.new(1, :bachelor)
  journey.route.passages.clear()
  journey.fly_through(open_sky)
  journey.fly_through(passage)
  journey
}

fn Journey.posture(self) -> (Formation, List<Position>) {
  (@shape, @flock.flying.map(cap => cap.position))
}

// The flock leaves a passage in the same posture whatever came before it, so pairs of passages
// cover routes of any length.
test "a full V can be steered from any passage through any other, and so along every route" {
  passages = passages_within_reach()
  expect passages.size == 76

  met = passages.map(passage => first_meeting(passage))
  for before in met {
    for index, passage in passages {
      var journey = copy before
      journey.fly_through(passage)
      expect journey.posture() == met[index].posture()
    }
  }
}

test "a careful player touches nothing, and brings the whole class home" {
  journey = pilot.play(each(1..=20), :bachelor, (edit flown) => {
    pilot.fly_well(edit flown)
    expect flown.flock.flying.all(cap => cap.air(flown.route, flown.distance) == :calm)
  })

  expect journey.arrivals() == class_size
}

test "a player who steers well but never trades places loses most of the class" {
  journey = pilot.play(each(1..=5), :bachelor, (edit flown) => pilot.steer(edit flown))
  expect 0 < journey.arrivals() <= class_size / 2
}

test "a player who never stops trading places does worse than one who waits" {
  journey = pilot.play(each(1..=5), :bachelor, (edit flown) => {
    pilot.steer(edit flown)
    if flown.is_flying() and flown.distance % 5 == 0 { flown.call_back(0) }
  })

  expect journey.arrivals() == 0
}

test "left alone, everyone ends up on a statue, and the journey stops at the last of them" {
  journey = pilot.play(each(1..=5), :bachelor, (edit _) => {})
  expect journey.arrivals() == 0
  expect journey.flock.settled.map(each => each.statue.column()).max() == journey.distance
}

test "when a squall takes the front three at once, the stronger cap behind them takes over" {
  var journey = Journey.new(4078, :bachelor), before = journey.flock
  while journey.distance < 340 {
    before = journey.flock
    journey.shape.climb()
    journey.tick()
  }

  expect before.flying.map(cap => cap.graduate) == [:hana, :jo, :cleo, :kofi, :esme, :ines, :gus]
  expect journey.flock.flying.size == 4 and before.flying[4].strength > before.flying[3].strength
  expect journey.flock.flying[0].graduate == :esme
}

test "places can't be traded after the flock has arrived" {
  var journey = pilot.play(1, :bachelor, (edit flown) => pilot.fly_well(edit flown))
  before = journey.flock
  journey.call_back(0)
  expect journey.flock == before
}

type Move = climb | dive | widen | narrow | call(u8) | wait(u8)

test "however it's played, the roll call has everyone, and no cap turned back for a statue" (
  number: Int,
  moves: List<Move>,
) {
  var journey = Journey.new(number, :bachelor)
  for move in moves {
    flying = journey.flock.flying.size
    match move {
      :climb => journey.shape.climb()
      :dive => journey.shape.dive()
      :widen => journey.shape.widen()
      :narrow => journey.shape.narrow()
      :call(pick) => if flying > 0 { journey.call_back(pick % flying) }
      :wait(ticks) => for _ in 0..ticks { journey.tick() }
    }
  }

  while not journey.is_over() { journey.tick() }

  expect journey.roll_call().map(entry => entry.0) == Graduate.all
  expect journey.arrivals() == 0 or journey.distance == route.length
  for each in journey.flock.settled {
    expect each.cap.column(each.distance) <= each.statue.column() <= journey.distance
  }
}

// Plays this route with moves that its number picks, and digests every cap in every tick, and the
// landings. The mark comes with that. On even routes the pilot helps, so that some caps arrive.
fn fingerprint(number: Int, degree: Degree) -> (u32, Mark) {
  var keys = random.stream(number, 1), numbers = List<Int>()
  journey = pilot.play(number, degree, (edit flown) => {
    if number % 2 == 0 { pilot.fly_well(edit flown) }
    match keys.below(80) {
      0 => flown.shape.climb()
      1 => flown.shape.dive()
      2 => flown.shape.widen()
      3 => flown.shape.narrow()
      4 if flown.is_flying() => flown.call_back(keys.below(flown.flock.flying.size))
      else => {}
    }

    for cap in flown.flock.flying {
      numbers.append([Int(cap.graduate), cap.strength, cap.position.setback, cap.position.altitude])
    }
  })

  for (_, landing) in journey.roll_call() {
    numbers.push(if landing is :on_statue(perch) { perch.column() } else { 0 })
  }

  var digest: u32 = 0
  for next in numbers { digest = digest *% 31 +% u32.wrap(next) }
  (digest, journey.mark())
}

test "at every degree, the same route and moves give the recorded flight, landings and mark" {
  (number, degree, recorded, mark) = each(
    (1, Degree.bachelor, 2295820471, 0),
    (2, Degree.bachelor, 3683976687, 76),
    (3, Degree.bachelor, 858378358, 0),
    (4, Degree.bachelor, 2857144979, 77),
    (7, Degree.bachelor, 4053645667, 0),
    (40, Degree.bachelor, 1034861783, 74),
    (351, Degree.bachelor, 3133422890, 0),
    (4078, Degree.bachelor, 2214193234, 76),
    (-6, Degree.bachelor, 1960251612, 80),
    (7, Degree.master, 1397223332, 0),
    (4078, Degree.master, 1683298734, 32),
    (-6, Degree.master, 27448984, 58),
    (7, Degree.doctor, 2942459498, 0),
    (14, Degree.doctor, 1324232831, 5),
    (38, Degree.doctor, 2482467037, 11),
  )

  flight = fingerprint(number, degree)
  expect flight.0 == recorded and flight.1 == mark
}

test "only where a cap ends a tick can hurt it, so it can pass through the tip of a spire" {
  var journey = Journey.new(2, :bachelor), before = journey.flock
  while journey.distance < 1026 {
    before = journey.flock
    journey.tick()
  }

  crossing = journey.flock.flying.filter(cap => {
    was = before.flying[before.place_of(cap.graduate) else panic("it came back from its statue")]
    skipped = cap.column(1026) - 1
    was.column(1025) < skipped and journey.route.air_at(skipped, cap.level()) == :steeple
  })

  expect crossing.size == 1 and crossing[0].effort < route.Air.steeple.toll
}

test "a route's number and degree decide its winds, and the degree decides nothing else" {
  degree = each(Degree.master, Degree.doctor)
  (plain, windy) = (Journey.new(7, :bachelor), Journey.new(7, degree))
  expect windy == Journey.new(7, degree) and windy.route.winds != Journey.new(8, degree).route.winds
  expect windy.route.passages == plain.route.passages and windy.flock == plain.flock
}

test "no wind moves a cap, even in a squall" {
  number = each(1..=20)
  var plain = Journey.new(number, :bachelor), windy = Journey.new(number, :doctor)
  while windy.flock.settled.is_empty() and plain.flock.settled.is_empty() {
    expect windy.posture() == plain.posture()
    plain.tick()
    windy.tick()
  }

  expect windy.distance > route.leg
}

// Whether anyone has the strength to finish is a matter of balance, which is tested below.
test "any route can be flown at any degree without touching a steeple or a squall" (
  number: Int,
  degree: Degree,
) {
  _ = pilot.play(number, degree, (edit flown) => {
    pilot.read_winds(edit flown)
    expect flown.flock.flying.all(cap => cap.air(flown.route, flown.distance) == :calm)
  })
}

fn arrivals_in_40_doctorates(each_tick: fn(edit Journey)) -> Int {
  var total = 0
  for number in 1..=40 { total += pilot.play(number, :doctor, each_tick).arrivals() }
  total
}

test "at Doctorate, one width for every wind brings home fewer than six" {
  widest = each(formation.Spread.tight, formation.Spread.wide)
  total = arrivals_in_40_doctorates((edit flown) => {
    pilot.steer(edit flown, widest)
    pilot.rotate(edit flown, 45)
  })

  expect total < 6 * 40
}

test "at Doctorate, reading the winds brings home more than eight" {
  expect arrivals_in_40_doctorates((edit flown) => pilot.read_winds(edit flown)) > 8 * 40
}

test "the mark is five for each arrival, and up to 45 for their strength, rounded down" {
  (arrivals, strength, mark) =
    each((9, 15_000, 63), (11, 30_000, 100), (11, 29_999, 99), (1, 1, 5), (0, 1, 0))
  lost = Graduate.all[arrivals..].map(graduate => (graduate, Strength(0)))
  var journey = at_mile(level_flight(:bachelor, lost, others: strength), route.length)
  journey.fly_for(landing_time)
  expect journey.mark() == mark
}

// The initial and the ticks left of each cap that's in rough air, from the front.
fn Journey.rough_air(self) -> Text {
  rough = @flock.flying.filter(cap => cap.rough_ticks > 0)
  rough.map(cap => "{cap.graduate.initial}{cap.rough_ticks}").join(" ")
}

test "a red leader who's called back is spared the rough air, above Bachelor's" {
  var journey = level_flight(each(Degree.master, Degree.doctor), [(:ada, 7500)])
  journey.call_back(0)
  expect journey.place_of(:bo) == 0 and journey.rough_air() == "B16 D16 F16 H16 J16"

  journey.tick()
  expect journey.cap_of(:ada).effort == 100

  journey.fly_for(15)
  expect journey.cap_of(:ada).strength == 7138
}

test "a cap that turns red after the change isn't spared, and nobody is at Bachelor's" {
  (degree, strength, left) = each((Degree.master, 7501, 6659), (Degree.bachelor, 7500, 6658))
  var journey = level_flight(degree, [(:ada, strength)])
  journey.call_back(0)
  expect journey.rough_air() == "B16 D16 F16 H16 J16 A16"

  journey.tick()
  expect journey.cap_of(:ada).effort == 130 and journey.cap_of(:ada).condition() == :fading

  journey.fly_for(15)
  expect journey.cap_of(:ada).strength == left
}

test "a rescue that finishes a cap at Bachelor's saves it at Doctorate" {
  var plain = level_flight(:bachelor, [(:dev, 300)])
  plain.call_back(3)
  plain.fly_for(6)
  expect plain.flock.settled.map(each => (each.cap.graduate, each.statue)) == [(:dev, :founder)]

  var journey = level_flight(:doctor, [(:dev, 300)])
  journey.call_back(3)
  expect journey.rough_air() == "F16 H16 J16"

  journey.fly_for(40)
  expect journey.place_of(:dev) == 9 and journey.cap_of(:dev).strength == 2695
}

test "a rescue that only moves red caps can finish the strongest of them" {
  var journey = level_flight(:doctor, [(:dev, 300), (:finn, 299), (:hana, 299), (:jo, 299)])
  journey.call_back(3)
  expect journey.rough_air() == "D16"

  journey.fly_for(6)
  expect journey.flock.settled.map(each => each.cap.graduate) == [:dev]
}

test "a cap in a flock of three can rest for a moment, while the flock closes up" {
  var journey = Journey.new(59, :master)
  journey.fly_for(948)
  expect journey.flock.flying.size == 3 and journey.cap_of(:hana).effort < 0
}

test "a red cap takes the lead without rough air" {
  var journey = level_flight(:master, [(:bo, 7000), (:cleo, 6000)])
  journey.call_back(0)
  expect journey.place_of(:bo) == 0 and journey.rough_air() == "D16 F16 H16 J16 A16"
}

test "a red cap is spared when a classmate's settling moves it up" {
  var journey = level_flight(:doctor, [(:ada, 100), (:dev, 5000)])
  journey.tick()
  expect journey.flock.settled.map(each => each.cap.graduate) == [:ada]
  expect journey.place_of(:bo) == 0 and journey.place_of(:dev) == 1
  expect journey.rough_air() == "B16 F16 H16 J16 K16"
}

test "when a classmate settles, it's a cap's strength after that tick that decides" {
  (strength, rough_ticks) = each((7520, 0), (7521, 16))
  var journey = level_flight(:master, [(:ada, 100), (:bo, strength), (:cleo, 7000)])
  journey.tick()
  expect journey.place_of(:bo) == 0 and journey.cap_of(:bo).rough_ticks == rough_ticks
}
