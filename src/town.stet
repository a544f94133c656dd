// Draws the ground: the rooftops, the statues and the beach at Cape Gown.
import extra/tui { Color, Frame, Style }
import ./route
import ./stage { Stage, ground, scatter, sea_level, shore }
import ./statue { Statue }

// A cap that has settled sits at this level, on its statue's head.
pub const perch_level = 1

const grass: Color = :rgb(92, 146, 84)
const foam: Color = :rgb(214, 236, 250)
const granite: Color = :rgb(206, 204, 198)
const engraving: Color = :rgb(48, 46, 52)

// In 16 colors this is black. A greener bronze would be cyan, and a browner one red, as the sky is.
const bronze: Color = :rgb(56, 46, 36)

// Each of these stands on a lot of its own.
data Building { top: Text, bottom: Text, top_color: Color, bottom_color: Color }

const lot = 8
const tile: Color = :rgb(176, 96, 80)
const plaster: Color = :rgb(150, 142, 150)
const leaves: Color = :rgb(84, 140, 100)
const bark: Color = :rgb(120, 96, 76)

const buildings = [
  Building { top: "▟███▙", bottom: "▐▛█▜▌", top_color: tile, bottom_color: plaster },
  Building { top: "▄▄▄▟▄▄", bottom: "█▀██▀█", top_color: plaster, bottom_color: tile },
  Building { top: " ▟█▙", bottom: "  █", top_color: leaves, bottom_color: bark },
  Building { top: "", bottom: " ▄█▄ ▄▄", top_color: leaves, bottom_color: leaves },
]

pub fn draw(edit frame: Frame, stage: Stage) {
  for column in stage.left()..stage.right() { draw_ground(edit frame, stage, column) }

  for index in stage.left().floor_div(lot)..=stage.right().floor_div(lot) {
    column = index * lot
    if column >= route.length or is_near_statue(column + lot / 2) { continue }
    building = buildings[scatter(index, buildings.size)]
    stage.sketch(edit frame, column, ground + 2, building.top, building.top_color)
    stage.sketch(edit frame, column, ground + 1, building.bottom, building.bottom_color)
  }

  for each in Statue.all { draw_statue(edit frame, stage, each) }
}

fn is_near_statue(column: Int) -> Bool {
  Statue.all.any(each => (each.column() - column).abs() < lot)
}

fn draw_ground(edit frame: Frame, stage: Stage, column: Int) {
  if column < shore {
    stage.put(edit frame, column, ground, " ", Style { background: grass })
  } else if scatter(column, 4) == 0 {
    stage.sketch(edit frame, column, sea_level, "~", foam)
  }
}

// Each figure is seven columns wide, with its head at the top of the middle one.
table figure(statue: Statue) -> [Str; 3] {
  :founder or :explorer => [`   O__ `, `  /|   `, `  / \  `]
  :donor                => [`  [?]  `, `  /|\$ `, `  / \  `]
  :general or :admiral  => [`   O / `, `  <|/  `, `  / \  `]
  :horse                => [`   /^> `, `~==|   `, ` || |  `]
  :poet or :inventor    => [`   o[] `, `  <|/  `, `   ||  `]
  :mayor or :registrar  => [`   O   `, ` /(:)\ `, `  | |  `]
  :justice              => [`   O T `, ` +-|-' `, `  /_\  `]
  :dog                  => [`  /^.> `, `\_/ |  `, ` |_||  `]
  :thinker              => [`   O?  `, `  (|>  `, `  _|\  `]
  :queen                => [`   W   `, `  (|)  `, ` /___\ `]
  :pigeon               => [`  (o>  `, `<(_)   `, `  ||   `]
  :cherub               => [` \ o / `, `  (|)~.`, `  / \ :`]
  :untitled             => [`  [_]  `, ` /\/   `, `(__)\  `]
  :mermaid              => [`  sO   `, `  /(\  `, `  (__><`]
}

fn draw_statue(edit frame: Frame, stage: Stage, statue: Statue) {
  for row, line in figure(statue) {
    stage.sketch(edit frame, statue.column() - 3, perch_level - 1 - row, line, bronze)
  }

  plaque = " {statue.title} "
  style = Style { color: engraving, background: granite }
  stage.put(edit frame, statue.column() - plaque.size / 2, ground, plaque, style)
}
