import colors { ColorSupport }
import random
import ./cells
import ./degree { Degree }
import ./game { Game }
import ./route { Air, Route }
import ./stage { rows }
import ./statue { Statue }

fn looks_like(cell: cells.Cell) -> Air {
  if cell.style.color == slate { return :steeple }
  if [rain, thundercloud, lightning].has(cell.style.color) { :squall } else { :calm }
}

test "a cell looks like a steeple or a squall exactly where one would hurt" {
  var rng = random.new(each(1..=3))
  var flown = Route.new(edit rng)
  flown.winds = each(Degree.bachelor, Degree.doctor).random_winds(edit rng)
  width = each(80, 133)
  for distance in 0..=route.length by 37 {
    var frame = Frame.new((width, rows))
    draw(edit frame, Stage { route: flown, distance, width })
    for row, line in cells.of(frame)[..levels] {
      expect line.size == width
      for column, cell in line {
        expect looks_like(cell) == flown.air_at(distance - 25 + column, 15 - row)
      }
    }
  }
}

test "the sky shows where each wind begins and ends, and its direction" {
  var rng = random.new(each(1..=3))
  var flown = Route.new(edit rng)
  flown.winds = each(Degree.all).random_winds(edit rng)
  for leg in 0..=12 {
    // The window is the last 25 miles of one leg, and the first 55 of the next.
    var frame = Frame.new((80, rows))
    draw(edit frame, Stage { route: flown, distance: 120 * leg, width: 80 })
    (behind, ahead) = (flown.winds.get(leg - 1) else :still, flown.winds.get(leg) else :still)
    var arrows = [Text(), Text()]

    // The lowest level is left out, since a statue's head may be in front of the line there.
    for line in cells.of(frame)[..levels - 1] {
      for column, cell in line {
        expect (cell.char == '┊') == (column == 25 and behind != ahead)
        if cell.char is '«' | '↑' | '↓' {
          arrows[if column < 25 { 0 } else { 1 }].push_char(cell.char)
        }
      }
    }

    for side, wind in [behind, ahead] {
      expect arrows[side] == wind.arrow.repeat(arrows[side].char_count())
      expect wind == :still or arrows[side].char_count() >= 4
    }
  }
}

// Whether this is black in 16 colors, and the sky never is.
fn stands_out_in_16_colors(color: Color) -> Bool {
  for distance in 0..=route.length by 60 {
    stage = Stage { route: Route { passages: [] }, distance, width: 80 }
    for level in ground..levels {
      if cells.in_16_colors(stage.daylight(level)) == :black { return false }
    }
  }

  cells.in_16_colors(color) == :black
}

test "the winds' marks stand out in 16 colors, from noon to sunset" {
  expect stands_out_in_16_colors(breeze)
}

test "every statue stands out in 16 colors" {
  var frame = Frame.new((80, rows))
  distance = each(Statue.all).column()
  draw(edit frame, Stage { route: Route { passages: [] }, distance, width: 80 })

  figure = cells.of(frame)[levels - 1..levels + 2].flat_map(line => copy line[24..=26])
  inks = figure.filter(cell => cell.char != ' ').map(cell => cell.style.color)
  expect inks.size >= 3 and inks.all(ink => ink == inks[0]) and stands_out_in_16_colors(inks[0])
}

test "at every mile, each cell of a squall shows its mark, on a background unlike the sky's" {
  palette = each(ColorSupport.ansi16, ColorSupport.ansi256, ColorSupport.true_color)

  // Every stretch has the deepest squall that there can be, and the window is one stretch wide.
  stormy = Route { passages: List.filled(37, route.Passage { floor: 0, roof: 6 }) }
  var marks = Set<Char>()
  for distance in 0..=route.length {
    var frame = Frame.new((route.stretch, 10))
    stage = Stage { route: stormy, distance, width: route.stretch }
    draw(edit frame, stage)
    for row, line in cells.on_terminal(frame, palette) {
      clear = line[(-stage.left()).floor_mod(route.stretch)].style.background
      for column, cell in line {
        if stormy.air_at(stage.left() + column, 15 - row) != :squall { continue }
        expect cell.style.color != cell.style.background and cell.style.background != clear
        marks.add(cell.char)
      }
    }
  }

  // None is blank, so a squall reads without color too.
  expect marks == Set.of(['▓', '/', '·', '\\'])
}

test "each steeple's tip is drawn at its own level, and there are no others" {
  var game = Game.new(each(1..=3), :bachelor)
  while game.app.journey.is_flying() {
    floor = game.app.journey.route.passage_at(game.app.journey.distance).floor
    tip = game.screen.lines().find_where(line => line.char_list().get(45) == '†')
    expect tip == if floor > 0 { 1 + levels - floor } else { none }

    for _ in 0..route.stretch { game.app.tick() }
    game.press("")
  }
}

test "route 27's squalls show in 16 colors, early and late" {
  var game = Game.new(27, :bachelor)
  for mile in [480, 1120, 1400] {
    while game.app.journey.distance < mile { game.fly_on() }
    game.press("")

    window = Stage { route: game.app.journey.route, distance: mile, width: 80 }
    var squally = 0
    for row, line in cells.on_terminal(game.frame, :ansi16)[1..=16] {
      clear = cells.in_16_colors(window.daylight(15 - row))
      for column, cell in line {
        if window.route.air_at(mile - 25 + column, 15 - row) != :squall { continue }
        expect cell.style.color != cell.style.background and cell.style.background != clear
        squally += 1
      }
    }

    expect squally > 0
  }
}
