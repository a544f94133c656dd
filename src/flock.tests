import ./route { Passage }
import ./wind { Wind }

fn flock_with(strengths: [Strength]) -> Flock { Flock.new(Formation.new(800), strengths) }

fn fresh_flock() -> Flock { flock_with([20_000; class_size]) }

fn initials(caps: [Cap]) -> Text { caps.map(cap => "{cap.graduate.initial}").join("") }

// The first caps of the class, in alphabetical order. The rest have settled.
fn flock_of(size: Size) -> Flock {
  var flock = flock_with(List.filled_by(class_size, place => if place < size { 20_000 } else { 0 }))
  for place in reverse size..class_size { flock.settle(place, 0) }
  flock
}

fn Flock.order(self) -> Text { initials(@flying) }

fn Flock.in_rough_air(self) -> Text { initials(@flying.filter(cap => cap.rough_ticks > 0)) }

test "the stronger cap in the next row takes over, even if one farther back is stronger still" {
  var flock = flock_with([9, 5, 6, 99, 99, 9, 9, 9, 9, 9, 9])
  _ = flock.call_back(0, :bachelor)
  expect flock.order() == "CBEDGFIHKJA"
  expect flock.in_rough_air() == "CEGIKA"
}

test "the upper wing wins a tie for the lead" {
  var flock = fresh_flock()
  _ = flock.call_back(0, :bachelor)
  expect flock.order() == "BDCFEHGJIAK"
}

test "calling a cap back only disturbs those behind it on its wing" {
  var flock = fresh_flock()
  _ = flock.call_back(5, :bachelor)
  expect flock.order() == "ABCDEHGJIFK"
  expect flock.in_rough_air() == "HJF"
}

test "calling a cap that's at the back already changes nothing" {
  var flock = fresh_flock()
  _ = flock.call_back(each(9, 10), :bachelor)
  expect flock == fresh_flock()
}

test "the most tired cap is looked for ahead of the last row" {
  flock = flock_with([9, 9, 9, 9, 9, 9, 9, 9, 3, 1, 2])
  expect flock.most_tired() == flock.place_of(:ines)
}

test "in a flock of any size, only the last row is passed over for the most tired cap" {
  (size, last_row) =
    each((2, 1), (3, 1), (4, 3), (5, 3), (6, 5), (7, 5), (8, 7), (9, 7), (10, 9), (11, 9))
  weakest = each(0..last_row)
  var flock = flock_of(size)
  flock.flying[weakest].strength = 5
  for place in last_row..size { flock.flying[place].strength = 1 }
  expect flock.most_tired() == weakest
}

// The rule for calling a cap back, on a leader and two wings that are each listed from the front.
data Wings { leader: Graduate, wings: [List<Graduate>; 2] }

fn Flock.wings(self) -> Wings {
  var wings = [List<Graduate>(), List<Graduate>()]
  for index, cap in @flying[1..] { wings[index % 2].push(cap.graduate) }
  Wings { leader: @flying[0].graduate, wings }
}

fn Wings.call_back(edit self, called: Graduate, is_lower_stronger: Bool) {
  if @wings[0].is_empty() { return }

  side = if @wings[1].has(called) or (called == @leader and is_lower_stronger) { 1 } else { 0 }
  if called == @leader {
    @leader = @wings[side].remove(0)
  } else {
    @wings[side].retain(other => other != called)
  }

  @wings[side].push(called)
  rows = @wings[side].size
  if @wings[1 - side].size > rows {
    @wings[side][rows - 1] = replace(edit @wings[1 - side][rows], called)
  }
}

test "in a flock of any size, the wing moves up, and just those that change places feel it" {
  size = each(1..=class_size)
  called = Graduate.all[each(0..size)]
  is_lower_stronger = size > 2 and each(false, true)
  var flock = flock_of(size)
  if is_lower_stronger { flock.flying[2].strength += 1 }

  var model = flock.wings()
  model.call_back(called, is_lower_stronger)
  _ = flock.call_back(Int(called), :bachelor)
  expect flock.wings() == model
  for place, cap in flock.flying {
    expect (cap.rough_ticks > 0) == (cap.graduate != Graduate.all[place])
  }
}

const open_route = Route { passages: [] }

fn Flock.cruise(edit self, ticks: Int) {
  for _ in 0..ticks { @fly(Formation.new(800), open_route, 0) }
}

fn Flock.efforts(self) -> List<Int> { @flying.map(cap => cap.effort) }

test "the leader tires while the back rests" {
  var flock = fresh_flock()
  flock.cruise(10)
  expect flock.flying[0].strength == 19_000 and flock.flying[10].strength == 20_820
}

test "a cap that's been called back has no shelter until it has really got there" {
  var flock = fresh_flock()
  _ = flock.call_back(0, :bachelor)
  flock.cruise(1)
  expect flock.place_of(:ada) == 9 and flock.flying[9].effort == wake.full_effort + rough_toll
}

test "the formation is smooth again soon after any change of places" {
  var steady = fresh_flock(), changed = fresh_flock()
  _ = changed.call_back(each(0..9), :bachelor)
  changed.cruise(rough_spell - 1)
  expect not changed.in_rough_air().is_empty()

  changed.cruise(3)
  steady.cruise(1)
  expect changed.in_rough_air().is_empty() and changed.efforts() == steady.efforts()
}

fn Flock.cap_of(self, graduate: Graduate) -> Cap {
  @flying.first_where(cap => cap.graduate == graduate) else panic("that cap has settled")
}

test "in a flock of any size, caps stay where they are when called, and then fly to their places" {
  size = each(1..=class_size)
  before = flock_of(size)
  var flock = copy before
  _ = flock.call_back(each(0..size), :bachelor)
  for cap in before.flying { expect flock.cap_of(cap.graduate).position == cap.position }

  flock.cruise(20)
  expect flock.flying.map(cap => cap.position) == before.flying.map(cap => cap.position)
}

test "a leader that drops back slips between the wings, and only then moves out" {
  var flock = fresh_flock()
  _ = flock.call_back(0, :bachelor)
  flock.cruise(10)
  expect flock.cap_of(:ada).position == Position { setback: 1250, altitude: 800 }

  flock.cruise(1)
  expect flock.cap_of(:ada).position == Position { setback: 1375, altitude: 880 }
}

// The two caps in the last row get the same shelter, so only the rough air can tell them apart.
test "rough air costs 30 a tick, for 16 ticks" {
  var flock = fresh_flock()
  flock.flying[9].rough_ticks = rough_spell
  for ticks in 1..=20 {
    flock.cruise(1)
    expect flock.flying[10].strength - flock.flying[9].strength == 30 * min(ticks, 16)
  }
}

test "a change of places leaves the flock weaker than if it had flown on" {
  var steady = fresh_flock(), changed = fresh_flock()
  _ = changed.call_back(each(0..9), :bachelor)
  steady.cruise(20)
  changed.cruise(20)
  expect changed.flying.sum(cap => cap.strength) < steady.flying.sum(cap => cap.strength)
}

test "a second change starts the rough air again, for those that it moves" {
  var flock = fresh_flock()
  _ = flock.call_back(5, :bachelor)
  flock.cruise(10)
  _ = flock.call_back(7, :bachelor)
  expect flock.order() == "ABCDEHGFIJK"
  expect flock.flying.map(cap => Int(cap.rough_ticks)) == [0, 0, 0, 0, 0, 6, 0, 16, 0, 16, 0]
}

test "a steeple or a squall only hurts the caps that are in it" {
  var flock = fresh_flock()
  route = Route { passages: [Passage { floor: 4, roof: 13 }] }
  flock.fly(Formation.new(800), route, 40)

  // The cap in the squall has also been blown out of most of its shelter.
  expect flock.efforts() == [100, 20, 20, -20, -20, -46, -46, -66, -66, 600 + 24, 2500 - 82]
}

test "a squall blows a cap off its station" {
  var flock = fresh_flock()
  flock.fly(Formation.new(800), Route { passages: [Passage { floor: 0, roof: 8 }] }, 20)
  expect flock.flying[0].position.altitude == 880 and flock.flying[2].position.altitude == 700
}

test "a squall blows a cap down as well as up" {
  var flock = fresh_flock()
  flock.fly(Formation.new(800), Route { passages: [Passage { floor: 0, roof: 8 }] }, 22)
  expect flock.flying[0].position.altitude == 720
}

test "an exhausted leader hands over to the strongest behind it, and makes for the next statue" {
  var flock = flock_with([0, 5, 6, 9, 9, 9, 9, 9, 9, 9, 9])
  flock.settle_exhausted(81, :bachelor)
  expect flock.order() == "CBEDGFIHKJ"
  expect flock.settled.map(each => (each.cap.graduate, each.statue)) == [(:ada, :donor)]
}

test "a cap that wears out with the leader leaves the lead to the one beside it" {
  var flock = flock_with([0, 0, 5, 9, 9, 9, 9, 9, 9, 9, 9])
  flock.settle_exhausted(0, :bachelor)
  expect flock.flying[0].graduate == :cleo
}

test "if the whole next row wears out with the leader, the stronger cap behind it takes over" {
  var flock = flock_with([0, 0, 0, 5, 6, 9, 9, 9, 9, 9, 9])
  flock.settle_exhausted(0, :bachelor)
  expect flock.flying[0].graduate == :esme
}

test "the lead skips any number of exhausted rows, and the upper wing still wins a tie" {
  upper = each(3, 5, 7, 9)
  is_tie = each(false, true)
  var strengths: List<Strength> =
    List.filled_by(class_size, place => if place < upper { 0 } else { 9 })
  if not is_tie { strengths[upper] = 8 }

  var flock = flock_with(strengths)
  flock.settle_exhausted(0, :bachelor)
  expect flock.flying[0].graduate == Graduate.all[if is_tie { upper } else { upper + 1 }]
}

test "the last row closes up behind a cap that leaves it" {
  var flock = flock_with([9, 9, 9, 9, 9, 9, 9, 9, 9, 0, 9])
  flock.settle_exhausted(100, :bachelor)
  expect flock.order() == "ABCDEFGHIK" and flock.in_rough_air() == "K"
  expect flock.settled[0].statue == :founder  // It's 20 columns behind the leader.
}

test "a cap crosses over if the last row is on the other wing" {
  var flock = flock_with([9, 9, 9, 9, 9, 9, 9, 9, 9, 9, 0])
  flock.settle_exhausted(0, :bachelor)
  _ = flock.call_back(6, :bachelor)
  expect flock.order() == "ABCDEFIHJG"
}

test "any caps can wear out together, even the whole class" (is_exhausted: [Bool; class_size]) {
  var flock = flock_with(is_exhausted.map(is_out => if is_out { 0 } else { 9 }))
  flock.settle_exhausted(statue.last_column, :bachelor)
  for graduate in Graduate.all {
    expect (flock.place_of(graduate) is none) == is_exhausted[Int(graduate)]
  }
}

test "a cap that's alone has nobody to trade with" {
  var flock = flock_with([0, 0, 0, 0, 9, 0, 0, 0, 0, 0, 0])
  flock.settle_exhausted(0, :bachelor)
  expect flock.order() == "E" and flock.is_at_back(0) and flock.most_tired() is none
}

fn efforts_at(distance: Size, second_leg: Wind) -> List<Int> {
  var flock = fresh_flock()
  flock.fly(
    Formation.new(800),
    Route { passages: [], winds: [:still, second_leg, :still] },
    distance,
  )
  flock.efforts()
}

test "each cap feels the wind at its own mile" {
  expect efforts_at(119, :headwind)[..3] == [100, 20, 20]
  expect efforts_at(120, :headwind)[..3] == [200, 20, 20]
  expect efforts_at(124, :headwind)[..3] == [200, 40, 40]
  expect efforts_at(240, :headwind)[..3] == [100, 40, 40]
  expect efforts_at(244, :headwind)[..3] == [100, 20, 20]
  expect efforts_at(128, :updraft) == [100, 63, 63, 40, 63, -46, -46, -66, -66, -82, -82]
  expect efforts_at(248, :downdraft) == [100, 20, 20, -20, -20, 63, 15, 63, 10, 63, 15]
}

test "a new leader that's still moving up meets the wind when it really gets there" {
  var flock = fresh_flock()
  _ = flock.call_back(0, :bachelor)
  flock.fly(Formation.new(800), Route { passages: [], winds: [:still, :headwind] }, 120)
  expect flock.flying[0].column(120) == 116 and flock.flying[0].effort <= 100 + rough_toll
}

test "a headwind doesn't double the tolls" {
  (passage, effort) =
    each((Passage { floor: 0, roof: 8 }, 830), (Passage { floor: 10, roof: 16 }, 200 + 30 + 2500))
  var flock = fresh_flock()
  flock.flying[0].rough_ticks = rough_spell
  flock.fly(Formation.new(800), Route { passages: [passage], winds: [:headwind] }, 20)
  expect flock.flying[0].effort == effort
}

fn Flock.rough_ticks(self) -> List<Int> { @flying.map(cap => Int(cap.rough_ticks)) }

test "rough air that a red cap already had runs down, and isn't started again" {
  var flock = fresh_flock()
  flock.flying[3].strength = 5000
  flock.flying[3].rough_ticks = 10
  _ = flock.call_back(0, :master)
  expect flock.place_of(:dev) == 1
  for ticks in 0..=12 {
    expect flock.cap_of(:dev).rough_ticks == max(10 - ticks, 0)
    flock.cruise(1)
  }
}

test "a spared cap pays in full for the wind, and for a squall or a steeple" {
  (passage, toll) =
    each((Passage { floor: 0, roof: 8 }, 600), (Passage { floor: 10, roof: 16 }, 2500))
  var flock = fresh_flock()
  flock.flying[0].strength = 7500
  _ = flock.call_back(0, :doctor)
  flock.fly(Formation.new(800), Route { passages: [passage], winds: [:headwind] }, 21)
  expect flock.cap_of(:ada).effort == 200 + toll
}

test "if every cap that moves is red, the strongest of them takes the rough air" {
  (finn, hana, jo, rough) =
    each((5, 7, 6, "H"), (5, 6, 7500, "J"), (7, 6, 5, "F"), (5, 5, 5, "H"), (6, 5, 6, "J"))
  var flock = fresh_flock()
  flock.flying[5].strength = finn
  flock.flying[7].strength = hana
  flock.flying[9].strength = jo
  _ = flock.call_back(5, each(Degree.master, Degree.doctor))
  expect flock.order() == "ABCDEHGJIFK" and flock.in_rough_air() == rough
  expect flock.rough_ticks().sum() == 16
}

test "red caps are all spared if one that moves is in rough air already, but not for a bystander" {
  (place, expected) =
    each((7, [0, 0, 0, 0, 0, 0, 0, 0, 0, 3, 0]), (8, [0, 0, 0, 0, 0, 0, 0, 16, 3, 0, 0]))
  var flock = flock_with([9; class_size])
  flock.flying[place].rough_ticks = 3
  _ = flock.call_back(7, :master)
  expect flock.rough_ticks() == expected
}

test "a settling that only moves red caps still leaves one of them in rough air" {
  var flock = flock_with([9, 9, 9, 9, 9, 9, 9, 0, 9, 6, 5])
  flock.flying[7].rough_ticks = 3  // A cap that leaves doesn't count.
  flock.settle_exhausted(0, :doctor)
  expect flock.order() == "ABCDEFGJIK" and flock.in_rough_air() == "J"
}

test "caps that settle together make one change, so one classmate's rough air is enough" {
  var flock = flock_with([9, 9, 9, 9, 9, 0, 9, 9000, 0, 6, 5])
  flock.settle_exhausted(0, :doctor)
  expect flock.order() == "ABCDEHGJK" and flock.in_rough_air() == "H"
}

table Vigor | strength: Strength {
  spent     | 0
  faint     | 1
  weak      | 300
  red       | 7500
  amber     | 7501
}

// The rule for rough air, on the same change as it goes at Bachelor's.
fn Flock.spare(edit self, before: Flock) {
  var moved = List<Cap>()
  for place in 0..@flying.size {
    graduate = @flying[place].graduate
    if before.place_of(graduate) == place { continue }
    if @flying[place].strength <= 7500 { @flying[place] = before.cap_of(graduate) }
    moved.push(@flying[place])
  }

  moved.sort_by(cap => -cap.strength)
  if moved.first() is some(strongest) and moved.all(cap => cap.rough_ticks == 0) {
    @flying[@place_of(strongest.graduate) else panic("it has settled")].rough_ticks = 16
  }
}

test "any change goes as at Bachelor's, but for the rough air of red caps" (
  caps: [(Vigor, u8); class_size],
  picks: List<u8>,
) {
  degree = each(Degree.master, Degree.doctor)
  var flock = flock_with(caps.map(((vigor, _)) => vigor.strength))
  for place, (_, rough) in caps {
    flock.flying[place].rough_ticks = if rough % 8 == 1 { 5 } else { 0 }
  }

  for pick in picks {
    before = copy flock
    var model = copy flock
    if flock.flying.any(cap => cap.strength == 0) {
      flock.settle_exhausted(0, degree)
      model.settle_exhausted(0, :bachelor)
    } else if not flock.flying.is_empty() {
      place = pick % flock.flying.size
      expect flock.call_back(place, degree) == model.call_back(place, :bachelor)
    }

    model.spare(before)
    expect flock == model
    flock.cruise(pick / 8)
  }
}
