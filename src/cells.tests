// Reads a frame back for tests, with the styles that `Frame.text` leaves out.
import colors
import extra/tui { Color, Frame, Run, Style }

pub data Cell { char: Char, style: Style }

// Everything that the game draws is one cell wide. The runs leave off the blanks that end a row.
fn row_of(runs: [Run], columns: Size) -> List<Cell> {
  var row = runs.flat_map(run => run.text.char_list().map(char => Cell { char, style: run.style }))
  row.grow_to(columns, Cell { char: ' ', style: Style {} })
  row
}

// The rows are from the top.
pub fn of(frame: Frame) -> List<List<Cell>> {
  frame.runs().map(runs => row_of(runs, frame.columns))
}

// The cells as a terminal with these colors shows them.
pub fn on_terminal(frame: Frame, palette: colors.ColorSupport) -> List<List<Cell>> {
  var pane = tui.Pane.new(frame.columns, frame.rows, 0)
  _ = pane.push(frame.runs().map(runs => tui.format_runs(runs, palette)).join("\r\n"))
  of(pane.frame(0))
}

// What a terminal with 16 colors shows for this one. The bright ones are numbered from 8.
pub fn in_16_colors(color: Color) -> Color {
  var pane = tui.Pane.new(1, 1, 0)
  _ = pane.push(tui.format_runs([Run { text: "x", style: Style { color } }], :ansi16))
  of(pane.frame(0))[0][0].style.color
}

pub fn text_of(row: [Cell]) -> Text { row.map(cell => "{cell.char}").join("") }
