import ./class { class_size }
import ./formation { Formation, Spread }

const leader = Position { setback: 0, altitude: 800 }

fn effort_behind_leader(setback: sky.Setback, altitude: sky.Altitude) -> Int {
  effort(Position { setback, altitude }, [leader])
}

// The effort in each place of a full formation that has been narrowed this many times.
fn efforts(narrowings: Int) -> List<Int> {
  var shape = Formation.new(800)
  for _ in 0..narrowings { shape.narrow() }
  stations = List.filled_by(class_size, place => shape.station(place))
  stations.map(station => effort(station, stations))
}

test "the best spot is a row back and a cell to either side" {
  expect effort_behind_leader(400, 900) == 20 and effort_behind_leader(400, 700) == 20
  expect effort_behind_leader(each(0..=2000), each(700, 800, 850, 900, 1000, 1300)) >= 20
}

test "straight behind saves less, and abreast or far to the side saves nothing" {
  expect effort_behind_leader(400, 800) == 78
  expect effort_behind_leader(0, 900) == full_effort
  expect effort_behind_leader(400, 1100) == full_effort
}

test "in a wide V each row has it easier than the one ahead, and most of them rest" {
  expect efforts(0) == [100, 20, 20, -20, -20, -46, -46, -66, -66, -82, -82]
}

test "each narrowing costs the flock more" {
  narrowings = each(0..Spread.all.size - 1)
  expect efforts(narrowings).sum() < efforts(narrowings + 1).sum()
}
