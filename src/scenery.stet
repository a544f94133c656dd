// Draws everything in the picture but the caps.
import extra/tui { Color, Frame, Style }
import ./route
import ./sky { levels }
import ./stage { Stage, ground, scatter }
import ./town

const cloud: Color = :rgb(246, 248, 255)
const slate: Color = :rgb(70, 62, 84)

// In 16 colors these are white, black and yellow, on a squall's dark gray.
const rain: Color = :rgb(214, 220, 232)
const thundercloud: Color = :rgb(44, 48, 60)
const lightning: Color = :rgb(255, 232, 110)

// In 16 colors the sky is cyan, blue or red by turns, and this is black. A bluer one would vanish.
const breeze: Color = :rgb(44, 50, 60)

pub fn draw(edit frame: Frame, stage: Stage) {
  for level in ground..levels {
    for column in stage.left()..stage.right() {
      stage.put(edit frame, column, level, " ", Style { background: stage.backdrop(column, level) })
    }
  }

  draw_clouds(edit frame, stage)
  draw_winds(edit frame, stage)
  town.draw(edit frame, stage)
  draw_hazards(edit frame, stage)
}

// Fair-weather clouds are far away, so they pass at a third of the speed.
fn draw_clouds(edit frame: Frame, stage: Stage) {
  spacing = 30
  passed = stage.distance / 3
  for index in passed / spacing - 1..=(passed + stage.width) / spacing {
    column = stage.left() + index * spacing + scatter(index, 16) - passed
    level = 4 + scatter(index + 1000, 10)
    stage.sketch(edit frame, column, level + 1, "   .--.", cloud)
    stage.sketch(edit frame, column, level, ".-(    )-.", cloud)
  }
}

// A dotted line stands at the first mile of each new wind, and arrows fill a windy leg. The hazards
// and the caps are drawn later, so these hide neither.
fn draw_winds(edit frame: Frame, stage: Stage) {
  for column in stage.left()..stage.right() {
    wind = stage.route.wind_at(column)
    is_edge = wind != stage.route.wind_at(column - 1)
    for level in 0..levels {
      if is_edge {
        stage.sketch(edit frame, column, level, "┊", breeze)
      } else if level % 3 == 1 and (column + 6 * (level % 2)).floor_mod(12) == 2 {
        stage.sketch(edit frame, column, level, wind.arrow, breeze)
      }
    }
  }
}

// This asks the route about each cell, so that what's drawn is exactly what hurts.
fn draw_hazards(edit frame: Frame, stage: Stage) {
  for column in stage.left()..stage.right() {
    for level in ground..levels {
      match stage.route.air_at(column, level) {
        :calm => {}
        :squall => draw_squall(edit frame, stage, column, level)
        :steeple => draw_steeple(edit frame, stage, column, level)
      }
    }
  }
}

fn draw_squall(edit frame: Frame, stage: Stage, column: Int, level: Int) {
  is_flashing = scatter(stage.distance / 2 + column / route.stretch, 12) == 0
  if level >= levels - 1 - scatter(column / 2, 2) {
    stage.sketch(edit frame, column, level, "▓", thundercloud)
  } else if is_flashing and route.past_middle(column) == 0 {
    stage.sketch(edit frame, column, level, if level % 2 == 0 { "/" } else { `\` }, lightning)
  } else {
    drop = if (column - level - stage.distance).floor_mod(3) == 0 { "/" } else { "·" }
    stage.sketch(edit frame, column, level, drop, rain)
  }
}

// Each row has one cell for each that the steeple fills there.
table steeple_row(below_tip: Int) -> Str {
  0    => "†"
  1    => "▲"
  2    => "▐█▌"
  3    => "▟█▙"
  4    => "███"
  5    => "▟███▙"
  6    => "▌ ∩ ▐"
  8    => "▌ o ▐"
  else => "▌   ▐"
}

fn draw_steeple(edit frame: Frame, stage: Stage, column: Int, level: Int) {
  passage = stage.route.passage_at(column)
  below_tip = passage.floor - 1 - level
  char =
    steeple_row(below_tip).char_list()[route.past_middle(column) + route.steeple_radius(below_tip)]
  is_spire = below_tip <= 5
  background = if is_spire { stage.daylight(level) } else { stage.backdrop(column, level) }
  stage.put(edit frame, column, level, "{char}", Style { color: slate, background })
}
