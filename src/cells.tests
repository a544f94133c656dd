// Reads a frame back for tests, with the styles that `Frame.text` leaves out.
import extra/tui { Frame, Style }

pub data Cell { char: Char, style: Style }

// The rows are from the top. Everything that the game draws is one cell wide.
pub fn of(frame: Frame) -> List<List<Cell>> {
  frame.runs().map(runs => runs.flat_map(run => {
    run.text.char_list().map(char => Cell { char, style: run.style })
  }))
}
