import colors { ColorSupport }
import ./cells
import ./class { class_size }
import ./pilot
import ./scenery
import ./stage { rows }
import ./statue { Statue }

fn frame_of(journey: Journey) -> Frame {
  var frame = Frame.new((80, rows))
  window = Stage { route: journey.route, distance: journey.distance, width: frame.columns }
  scenery.draw(edit frame, window)
  draw(edit frame, window, journey)
  frame
}

fn picture(journey: Journey) -> List<Text> {
  frame_of(journey).text().lines().map(line => "{line}")
}

// The cell where this cap's crown would be if it were flying.
fn cell_at(flier: Cap, journey: Journey) -> cells.Cell {
  cells.of(frame_of(journey))[15 - flier.level()][25 + flier.column(0)]
}

test "a glide starts where the cap was, and ends on its goal" {
  expect glide((10, 12), (50, 1), 0) == (10, 12) and glide((10, 12), (50, 1), 20) == (30, 7)
  expect glide((10, 12), (50, 1), each(40, 900)) == (50, 1)
  expect glide((50, 15), (50, 1), 2) == (50, 14) and glide((50, 1), (50, 1), 0) == (50, 1)
}

test "the last caps to wear out end up stacked on their statue, above its name" {
  journey = pilot.play(each(1..=5), (edit _) => {})
  lines = picture(journey)
  stack = journey.flock.settled.filter(each => each.statue.column() == journey.distance)
  expect lines[rows - 1].contains(stack[0].statue.title)
  for height, each in stack {
    line = lines[sky.levels - 1 - town.perch_level - height]
    expect line.char_list()[25] == each.cap.graduate.initial
  }
}

test "everyone who arrives comes down on the beach" {
  journey = pilot.play(1, (edit flown) => pilot.fly_well(edit flown))
  expect picture(journey)[rows - 2].count("╭") == class_size
}

test "a cap sets off for its statue or the beach from where it was" {
  var arrivals = 0, departures = 0
  _ = pilot.play(each(1..=3), (edit journey) => {
    pilot.steer(edit journey)
    if journey.landing_ticks > 0 { return }

    for each in journey.flock.settled.filter(each => each.distance == journey.distance) {
      expect cell_at(each.cap, journey).char == each.cap.graduate.initial
      departures += 1
    }

    if journey.is_flying() { return }
    for flier in journey.flock.flying {
      crown = cell_at(flier, journey)
      expect crown.char == flier.graduate.initial
      expect crown.style.color == crown_color(flier.condition())
      arrivals += 1
    }
  })

  expect arrivals > 0 and departures > 0 and arrivals + departures == class_size
}

test "every statue has its head just under the perch, and its name at its feet" {
  perch = each(Statue.all)
  var frame = Frame.new((80, rows))
  town.draw(edit frame, Stage {
    route: route.Route { passages: [] },
    distance: perch.column(),
    width: 80,
  })

  shown = cells.of(frame)
  perch_row = sky.levels - 1 - town.perch_level
  expect shown[perch_row][25].char == ' ' and shown[perch_row + 1][25].char != ' '
  expect frame.text().lines()[rows - 1].contains(perch.title)
}

test "every part of a cap stands out in a squall, whether it's fresh, tired, fading or settling" {
  palette = each(ColorSupport.ansi16, ColorSupport.ansi256, ColorSupport.true_color)
  var crowns = List<Color>()
  _ = pilot.play(4078, (edit journey) => {
    journey.shape.climb()
    window = Stage { route: journey.route, distance: journey.distance, width: 30 }
    var frame = Frame.new((30, 10))
    scenery.draw(edit frame, window)
    behind = cells.on_terminal(frame, palette)
    draw(edit frame, window, journey)
    for row, line in cells.on_terminal(frame, palette) {
      for column, cell in line {
        if journey.route.air_at(window.left() + column, 15 - row) != :squall { continue }
        if cell == behind[row][column] { continue }

        // A crown is reversed, so its color is what fills the cell.
        expect cell.style.color != behind[row][column].style.background
        expect cell.style.color != cell.style.background
        if cell.style.reverse { crowns.push_unique(cell.style.color) }
      }
    }
  })

  expect crowns.size == 4
}
