fn winds_of(degree: Degree, number: Int) -> List<Wind> {
  var rng = random.new(number)
  degree.random_winds(edit rng)
}

test "each degree has its own count of winds, never first and with no headwinds adjoining" (
  number: Int,
) {
  (degree, headwinds, crosswinds) =
    each((Degree.bachelor, 0, 0), (Degree.master, 3, 1), (Degree.doctor, 5, 3))
  legs = winds_of(degree, number)
  expect legs.size == 12 and legs[0] == :still
  expect legs.count(leg => leg == :headwind) == headwinds
  expect legs.count(leg => leg is :updraft | :downdraft) == crosswinds
  for at in 1..12 { expect legs[at - 1] != :headwind or legs[at] != :headwind }
}

test "any leg but the first can have any wind" {
  degree = each(Degree.master, Degree.doctor)
  var seen = Set<(Int, Wind)>()
  for number in 1..=2000 {
    for leg, wind in winds_of(degree, number) { seen.add((leg, wind)) }
  }

  expect seen.size == 1 + 11 * Wind.all.size
}
