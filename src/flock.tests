fn flock_with(strengths: [Strength; class_size]) -> Flock {
  Flock.new(Formation.new(800), strengths)
}

fn fresh_flock() -> Flock { flock_with([20_000; class_size]) }

fn initials(caps: [Cap]) -> Text { caps.map(cap => "{cap.graduate.initial}").join("") }

fn Flock.order(self) -> Text { initials(@flying) }

fn Flock.in_rough_air(self) -> Text { initials(@flying.filter(cap => cap.rough_ticks > 0)) }

test "the stronger cap in the next row takes over, even if one farther back is stronger still" {
  var flock = flock_with([9, 5, 6, 99, 99, 9, 9, 9, 9, 9, 9])
  flock.call_back(0)
  expect flock.order() == "CBEDGFIHKJA"
  expect flock.in_rough_air() == "CEGIKA"
}

test "the upper wing wins a tie for the lead" {
  var flock = fresh_flock()
  flock.call_back(0)
  expect flock.order() == "BDCFEHGJIAK"
}

test "calling a cap back only disturbs those behind it on its wing" {
  var flock = fresh_flock()
  flock.call_back(5)
  expect flock.order() == "ABCDEHGJIFK"
  expect flock.in_rough_air() == "HJF"
}

test "calling a cap that's at the back already changes nothing" {
  var flock = fresh_flock()
  flock.call_back(each(9, 10))
  expect flock == fresh_flock()
}

test "the most tired cap is looked for ahead of the last row" {
  flock = flock_with([9, 9, 9, 9, 9, 9, 9, 9, 3, 1, 2])
  expect flock.most_tired() == flock.place_of(:ines)
}
