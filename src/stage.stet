// The window onto the route: where a column and a level are on the screen, and what's behind them.
import extra/tui { Color, Frame, Style }
import ./route { Route }
import ./sky { levels }

// The town takes the levels below 0, where nobody flies.
pub const ground = -3
pub const rows = levels - ground

// Past this column the town gives way to a beach, with the sea behind it.
pub const shore = route.length + 5
pub const sea_level = -1
const sand: Color = :rgb(236, 212, 150)
const sea: Color = :rgb(96, 170, 214)

// In 16 colors this is dark gray, which the sky never is. A bluer one would vanish at dusk.
const gloom: Color = :rgb(94, 100, 112)

// The screen's column for the point of the V. The whole flock fits to its left.
const point_column = 25

pub data Stage { route: read Route, distance: Int, width: Size }

pub fn Stage.left(self) -> Int { @distance - point_column }

pub fn Stage.right(self) -> Int { @left() + @width }

type Rgb = (u8, u8, u8)

fn blend(from: Rgb, to: Rgb, part: Int, whole: Int) -> Rgb {
  (
    u8(from.0 + (Int(to.0) - from.0) * part / whole),
    u8(from.1 + (Int(to.1) - from.1) * part / whole),
    u8(from.2 + (Int(to.2) - from.2) * part / whole),
  )
}

// The caps go up at noon and come down at sunset. The light changes in a few steps, since each one
// repaints the whole sky.
pub fn Stage.daylight(self, level: Int) -> Color {
  hours = 24
  hour = @distance * hours / route.length
  zenith = blend((104, 172, 236), (142, 130, 206), hour * hour, hours * hours)
  horizon = blend((208, 234, 250), (255, 196, 140), hour * hour, hours * hours)
  (red, green, blue) = blend(horizon, zenith, level - ground, rows - 1)
  :rgb(red, green, blue)
}

pub fn Stage.backdrop(self, column: Int, level: Int) -> Color {
  if column >= shore and level < 0 {
    return if level == sea_level { sea } else { sand }
  }

  match @route.air_at(column, level) {
    :calm => @daylight(level)
    :squall => gloom
    :steeple => :rgb(238, 230, 212)
  }
}

pub fn Stage.put(self, edit frame: Frame, column: Int, level: Int, text: Str, style: Style) {
  frame.put(column - @left(), levels - 1 - level, text, style)
}

// Draws over the backdrop, and leaves what's under any spaces.
pub fn Stage.sketch(self, edit frame: Frame, column: Int, level: Int, text: Str, color: Color) {
  for offset, char in text.char_list() {
    if char == ' ' { continue }
    at = column + offset
    @put(edit frame, at, level, "{char}", Style { color, background: @backdrop(at, level) })
  }
}

// A fixed number from 0 to `count - 1` that looks random, for scattering things.
pub fn scatter(seed: Int, count: Int) -> Int {
  Int((u32.wrap(seed) *% 2_654_435_761) >> 16) % count
}
