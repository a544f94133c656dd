import ./class { class_size }
import ./formation { Formation, Spread }

const leader = Position { setback: 0, altitude: 800 }

fn effort_behind_leader(setback: sky.Setback, altitude: sky.Altitude) -> Int {
  effort(Position { setback, altitude }, [leader], :still)
}

// The effort in each place of a full formation that has been narrowed this many times.
fn efforts(narrowings: Int, wind: Wind = :still) -> List<Int> {
  var shape = Formation.new(800)
  for _ in 0..narrowings { shape.narrow() }
  stations = List.filled_by(class_size, place => shape.station(place))
  stations.map(station => effort(station, stations, wind))
}

test "the best spot is a row back and a cell to either side" {
  expect effort_behind_leader(400, 900) == 20 and effort_behind_leader(400, 700) == 20
  expect effort_behind_leader(each(0..=2000), each(700, 800, 850, 900, 1000, 1300)) >= 20
}

test "straight behind saves less, and abreast or far to the side saves nothing" {
  expect effort_behind_leader(400, 800) == 78
  expect effort_behind_leader(0, 900) == full_effort
  expect effort_behind_leader(400, 1100) == full_effort
}

test "in a wide V each row has it easier than the one ahead, and most of them rest" {
  expect efforts(0) == [100, 20, 20, -20, -20, -46, -46, -66, -66, -82, -82]
}

test "each narrowing costs the flock more" {
  narrowings = each(0..Spread.all.size - 1)
  expect efforts(narrowings).sum() < efforts(narrowings + 1).sum()
}

test "a headwind doubles an effort, but not a rest" {
  expect efforts(0, :headwind) == [200, 40, 40, -20, -20, -46, -46, -66, -66, -82, -82]
  expect efforts(3, :headwind) == [200, 40, 40, 66, 66, 0, 0, -17, -17, -26, -26]
}

test "a crosswind from below favors the tight V, and the upper wing" {
  expect efforts(3, :updraft) == [100, 63, 63, -45, 10, -88, -17, -110, -38, -130, -53]
  expect efforts(0, :updraft) == [100, 63, 63, 40, 63, 15, 63, 10, 63, 15, 63]
}

test "a crosswind from above swaps the wings" {
  expect efforts(3, :downdraft) == [100, 63, 63, 10, -45, -17, -88, -38, -110, -53, -130]
  expect efforts(0, :downdraft) == [100, 63, 63, 63, 40, 63, 15, 63, 10, 63, 15]
}

test "a crosswind bends a wake in proportion between rows, and as far down as up" {
  (setback, bend) = each((80, 15), (200, 37), (400, 75), (450, 84), (600, 112), (2000, 375))
  for altitude in 400..=1100 {
    unbent = effort_behind_leader(setback, altitude)
    expect effort(Position { setback, altitude: altitude + bend }, [leader], :updraft) == unbent
    expect effort(Position { setback, altitude: altitude - bend }, [leader], :downdraft) == unbent
  }
}
