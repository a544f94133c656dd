import ./class { class_size }
import ./pilot
import ./scenery
import ./stage { rows }

fn picture(journey: Journey) -> List<Text> {
  var frame = Frame.new((80, rows))
  window = Stage { route: journey.route, distance: journey.distance, width: frame.columns }
  scenery.draw(edit frame, window)
  draw(edit frame, window, journey)
  frame.text().lines().map(line => "{line}")
}

test "a glide starts where the cap was, and ends on its goal" {
  expect glide((10, 12), (50, 1), 0) == (10, 12) and glide((10, 12), (50, 1), 20) == (30, 7)
  expect glide((10, 12), (50, 1), each(40, 900)) == (50, 1)
  expect glide((50, 15), (50, 1), 2) == (50, 14) and glide((50, 1), (50, 1), 0) == (50, 1)
}

test "the last caps to wear out end up stacked on their statue, above its name" {
  journey = pilot.play(each(1..=5), (edit _) => {})
  lines = picture(journey)
  stack = journey.flock.settled.filter(each => each.statue.column() == journey.distance)
  expect lines[rows - 1].contains(stack[0].statue.title)
  for height, each in stack {
    line = lines[sky.levels - 1 - town.perch_level - height]
    expect line.char_list()[25] == each.cap.graduate.initial
  }
}

test "everyone who arrives comes down on the beach" {
  journey = pilot.play(1, (edit flown) => pilot.fly_well(edit flown))
  expect picture(journey)[rows - 2].count("╭") == class_size
}
