import colors { ColorSupport }
import ./cells { Cell, text_of }
import ./class { class_size }
import ./degree { Degree }
import ./game { Game, fly_clumsily, spot_of }
import ./pilot
import ./scenery
import ./stage { rows }
import ./statue { Statue }

fn frame_of(journey: Journey) -> Frame {
  var frame = Frame.new((80, rows))
  window = Stage { route: journey.route, distance: journey.distance, width: frame.columns }
  scenery.draw(edit frame, window)
  draw(edit frame, window, journey)
  frame
}

fn picture(journey: Journey) -> List<Text> {
  frame_of(journey).text().lines().map(line => "{line}")
}

// The cell where this cap's crown would be if it were flying.
fn cell_at(flier: Cap, journey: Journey) -> Cell {
  cells.of(frame_of(journey))[15 - flier.level()][25 + flier.column(0)]
}

test "a glide starts where the cap was, and ends on its goal" {
  expect glide((10, 12), (50, 1), 0) == (10, 12) and glide((10, 12), (50, 1), 20) == (30, 7)
  expect glide((10, 12), (50, 1), each(40, 900)) == (50, 1)
  expect glide((50, 15), (50, 1), 2) == (50, 14) and glide((50, 1), (50, 1), 0) == (50, 1)
}

test "the last caps to wear out end up stacked on their statue, above its name" {
  journey = pilot.play(each(1..=5), :bachelor, (edit _) => {})
  lines = picture(journey)
  stack = journey.flock.settled.filter(each => each.statue.column() == journey.distance)
  expect lines[rows - 1].contains(stack[0].statue.title)
  for height, each in stack {
    line = lines[sky.levels - 1 - town.perch_level - height]
    expect line.char_list()[25] == each.cap.graduate.initial
  }
}

test "everyone who arrives comes down on the beach" {
  journey = pilot.play(1, :bachelor, (edit flown) => pilot.fly_well(edit flown))
  expect picture(journey)[rows - 2].count("╭") == class_size
}

test "a cap sets off for its statue or the beach from where it was" {
  var arrivals = 0, departures = 0
  _ = pilot.play(each(1..=3), :bachelor, (edit journey) => {
    pilot.steer(edit journey)
    if journey.landing_ticks > 0 { return }

    for each in journey.flock.settled.filter(each => each.distance == journey.distance) {
      expect cell_at(each.cap, journey).char == each.cap.graduate.initial
      departures += 1
    }

    if journey.is_flying() { return }
    for flier in journey.flock.flying {
      crown = cell_at(flier, journey)
      expect crown.char == flier.graduate.initial
      expect crown.style.color == crown_color(flier.condition())
      arrivals += 1
    }
  })

  expect arrivals > 0 and departures > 0 and arrivals + departures == class_size
}

test "every statue has its head just under the perch, and its name at its feet" {
  perch = each(Statue.all)
  var frame = Frame.new((80, rows))
  town.draw(edit frame, Stage {
    route: route.Route { passages: [] },
    distance: perch.column(),
    width: 80,
  })

  shown = cells.of(frame)
  perch_row = sky.levels - 1 - town.perch_level
  expect shown[perch_row][25].char == ' ' and shown[perch_row + 1][25].char != ' '
  expect frame.text().lines()[rows - 1].contains(perch.title)
}

test "every part of a cap stands out in a squall, whether it's fresh, tired, fading or settling" {
  palette = each(ColorSupport.ansi16, ColorSupport.ansi256, ColorSupport.true_color)
  var crowns = List<Color>()
  _ = pilot.play(4078, :bachelor, (edit journey) => {
    journey.shape.climb()
    window = Stage { route: journey.route, distance: journey.distance, width: 30 }
    var frame = Frame.new((30, 10))
    scenery.draw(edit frame, window)
    behind = cells.on_terminal(frame, palette)
    draw(edit frame, window, journey)
    for row, line in cells.on_terminal(frame, palette) {
      for column, cell in line {
        if journey.route.air_at(window.left() + column, 15 - row) != :squall { continue }
        if cell == behind[row][column] { continue }

        // A crown is reversed, so its color is what fills the cell.
        expect cell.style.color != behind[row][column].style.background
        expect cell.style.color != cell.style.background
        if cell.style.reverse { crowns.push_unique(cell.style.color) }
      }
    }
  })

  expect crowns.size == 4
}

test "the whole class is on the screen" {
  game = Game.new(1, :bachelor)
  expect Graduate.all.all(graduate => game.row_of("{graduate.initial}") is not none)
}

// Whether a cap that's nearer the front of the formation is passing over any of this one.
fn is_covered(place: Size, flying: [Cap]) -> Bool {
  (column, row) = spot_of(flying[place])
  flying[..place]
    .map(other => spot_of(other))
    .any(other => { other.1 == row and (other.0 - column).abs() < 4 })
}

// Passes on each cap that's in plain view, with the four cells where it belongs: its tassel, back,
// crown and front.
fn watch_rough_flight(look: fn(Journey, Size, [Cell])) {
  fly_clumsily(:bachelor, game => {
    journey = game.app.journey
    shown = cells.of(game.frame)
    for place, flier in journey.flock.flying {
      (column, row) = spot_of(flier)
      if not is_covered(place, journey.flock.flying) {
        look(journey, place, shown[row][column - 2..column + 2])
      }
    }
  })
}

test "each cap is drawn where it really is, even when that's far from its place" {
  var behind_or_ahead = 0, above_or_below = 0
  watch_rough_flight((journey, place, sprite) => {
    flier = journey.flock.flying[place]
    expect sprite[2].char == flier.graduate.initial

    station = journey.shape.station(place)
    if (flier.position.setback - station.setback).abs() >= sky.cell { behind_or_ahead += 1 }
    if (flier.position.altitude - station.altitude).abs() >= sky.cell { above_or_below += 1 }
  })

  expect behind_or_ahead > 100 and above_or_below > 100
}

test "no wind's mark hides any part of a cap" {
  var crossings = 0
  fly_clumsily(:doctor, game => {
    journey = game.app.journey
    shown = cells.of(game.frame)
    for place, flier in journey.flock.flying {
      (column, row) = spot_of(flier)
      sprite = shown[row][column - 2..column + 2]
      expect not sprite.any(cell => cell.char is '┊' | '«' | '↑' | '↓')
      expect is_covered(place, journey.flock.flying) or sprite[2].char == flier.graduate.initial
      if shown[1..17].any(line => line[column].char == '┊') { crossings += 1 }
    }
  })

  expect crossings > 20
}

test "the marker ahead of the leader shows where it's being steered" {
  fly_clumsily(:bachelor, game => {
    expect cells.of(game.frame)[16 - game.app.journey.shape.aim / 100][28].char == '›'
  })
}

test "a crown is black, then amber from half strength, and red from a quarter" {
  black: Color = :rgb(16, 16, 24)
  amber: Color = :rgb(255, 190, 40)
  red: Color = :rgb(214, 30, 40)
  var seen = List<Color>()
  watch_rough_flight((journey, place, sprite) => {
    strength = journey.flock.flying[place].strength
    crown = sprite[2].style
    expect crown.color
      == if strength > 15_000 { black } else if strength > 7500 { amber } else { red }
    expect crown.reverse and crown.background != crown.color
    seen.push_unique(crown.color)
  })

  expect seen == [black, amber, red]
}

test "a cap wobbles in rough air or a squall, is struck in a steeple, and is otherwise level" {
  var wobbles = Set<Text>(), troubles = Set<(route.Air, Bool)>()
  watch_rough_flight((journey, place, sprite) => {
    flier = journey.flock.flying[place]
    (column, row) = spot_of(flier)
    air = journey.route.air_at(journey.distance - 25 + column, 16 - row)
    is_rough = flier.rough_ticks > 0
    troubles.add((air, is_rough))

    pose = "{sprite[0].char}{sprite[1].char}{sprite[3].char}"
    if air == :steeple {
      expect pose == "*╳╳"
    } else if air == :squall or is_rough {
      wobbles.add(pose)
    } else {
      expect pose == "╭▀▀" or pose == "~▀▀"
    }
  })

  expect wobbles == Set.of(["≈▄▀", "≈▀▄"])
  expect troubles.size == 6
}

test "a wobble rocks the cap at every tick, and stops with the rough air" {
  var game = Game.new(1, :bachelor), poses = List<Text>()
  game.press(" ")
  for _ in 0..17 {
    (column, row) = spot_of(game.app.journey.flock.flying[0])
    poses.push(text_of(cells.of(game.frame)[row][column - 2..column]))
    game.wait(1)
  }

  expect poses[..16].all(pose => pose.starts_with("≈")) and not poses[16].starts_with("≈")
  for at in 1..16 { expect poses[at] != poses[at - 1] }
}

test "a red cap that's called back only wobbles at Bachelor's" {
  degree = each(Degree.all)
  var game = Game.new(1, degree)
  while game.app.journey.flock.flying[0].strength > 7500 { game.app.tick() }
  game.press(each(" ", "a", "\r"))
  expect game.screen.contains("≈")

  place = game.app.journey.flock.place_of(:ada) else panic("Ada has settled")
  (column, row) = spot_of(game.app.journey.flock.flying[place])
  expect place >= 9
  expect (cells.of(game.frame)[row][column - 2].char == '≈') == (degree == :bachelor)
}
