// The instructions, which are shown before the toss.
import extra/term_ui as ui
import extra/tui { Style }

const story = """
  The caps went up at commencement and decided to keep going.
  Lead all eleven south to Cape Gown, past steeples and squalls.

  The leader breaks the wind and tires fast. The others ride
  their neighbors' wakes, and the back of a wide V can rest.
  Trading places stirs up rough air, so pick your moment.
  A cap that wears out settles on a statue.
  """

const controls = [
  ("↑ ↓", "steer the leader"),
  ("← →", "narrow the V to fit a gap, or widen it to rest"),
  ("Space", "send the leader to the back"),
  ("Enter", "call the most tired cap to the back"),
  ("A to K", "call that cap to the back"),
  ("P", "pause"),
  ("Q", "quit"),
]

pub fn show() {
  ui.column(gap: 1, padding: (1, 0), () => {
    ui.text(story)
    ui.column(
      () => for (key, action) in controls {
        ui.row(() => {
          ui.label(key, style: Style { bold: true }, width: :fixed(9))
          ui.label(action)
        })
      }
    )

    ui.label(
      "Press Space to toss your cap.",
      style: Style { color: :yellow, bold: true },
      align: :center,
    )
  })
}
