fn numbered(number: Int) -> Route {
  var rng = random.new(number)
  Route.new(edit rng)
}

table mark(air: Air) -> Str {
  :calm    => "."
  :squall  => "/"
  :steeple => "#"
}

test "a steeple tapers upward, and a squall downward" {
  route = Route { passages: [Passage { floor: 6, roof: 12 }] }
  lines = List.filled_by(levels, row => {
    List.filled_by(17, at => mark(route.air_at(12 + at, levels - 1 - row))).join("")
  })

  expect lines.join("\n") == """
    .///////////////.
    ../////////////..
    ...///////////...
    ..../////////....
    .................
    .................
    .................
    .................
    .................
    .................
    ........#........
    ........#........
    .......###.......
    .......###.......
    .......###.......
    ......#####......
    """
}

test "a number always gives the same route, and the next number another" {
  expect numbered(7) == numbered(7) and numbered(7) != numbered(8)
}

test "the sky is clear at the start, past the end and over every statue" (number: Int) {
  route = numbered(number)
  for level in 0..levels {
    for column in -30..80 { expect route.air_at(column, level) == :calm }
    for column in length..length + 80 { expect route.air_at(column, level) == :calm }
    for each_statue in statue.Statue.all {
      expect route.air_at(each_statue.column(), level) == :calm
    }
  }
}

test "nothing reaches too far into the sky" (number: Int) {
  for passage in numbered(number).passages {
    expect passage.floor <= max_reach and levels - passage.roof <= max_reach
  }
}

test "a leg is 120 miles, and the air outside the twelve is still" {
  var route = Route { passages: [], winds: List.filled(12, Wind.headwind) }
  route.winds[1] = :updraft
  expect [-1, 0, 119, 120, 239, 240, 1439, 1440].map(mile => route.wind_at(mile))
    == [:still, :headwind, :headwind, :updraft, :updraft, :headwind, :headwind, :still]
}
