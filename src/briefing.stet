// The instructions, which are shown before the toss.
import extra/term_ui as ui
import extra/tui { Style }
import ./degree { Degree }
import ./wind { Wind }

const story = """
  The caps went up at commencement and decided to keep going. Lead all
  eleven south to Cape Gown, past steeples and squalls. The leader breaks
  the wind and tires fast. The others ride their neighbors' wakes, and the
  back of a wide V can rest. Trading places stirs up rough air, so pick
  your moment. A crown turns amber at half strength and red at a quarter.
  At Master's and Doctorate, red caps are spared rough air, unless all
  that move are red. A cap that wears out settles on a statue.
  """

const controls = [
  ("↑ ↓", "steer the leader"),
  ("← →", "narrow the V to fit a gap, or widen it to rest"),
  ("Space", "send the leader to the back"),
  ("Enter", "call the most tired cap to the back"),
  ("A to K", "call that cap to the back"),
  ("P, Q", "pause, quit"),
]

fn entry(heading: Str, text: Str) {
  ui.row(() => {
    ui.label(heading, style: Style { bold: true }, width: :fixed(9))
    ui.label(text)
  })
}

fn degrees(chosen: Degree) {
  ui.row(gap: 2, () => {
    ui.label("Degree", style: Style { bold: true }, width: :fixed(7))
    for each in Degree.all {
      choice = "{each.key} {each.title}"
      is_chosen = each == chosen
      ui.label(if is_chosen { "[{choice}]" } else { " {choice} " }, style: Style {
        reverse: is_chosen,
      })
    }
  })
}

fn outlook(chosen: Degree) -> Text {
  if chosen == :bachelor { return "Still air all the way. Press 2 or 3 for winds." }

  headwinds = chosen.headwinds.with_noun("headwind", "headwinds")
  crosswinds = chosen.crosswinds.with_noun("crosswind", "crosswinds")
  "{headwinds} and {crosswinds}, marked on the top line."
}

pub fn show(chosen: Degree) {
  ui.column(gap: 1, padding: (1, 0), () => {
    ui.text(story)
    ui.column(() => for (key, action) in controls { entry(key, action) })
    ui.column(() => {
      degrees(chosen)
      entry("", outlook(chosen))
      entry(
        "Winds",
        "{Wind.headwind.arrow}   A headwind doubles effort. Fly wide, and trade sooner.",
      )
      entry(
        "",
        "{Wind.updraft.arrow} {Wind.downdraft.arrow} A crosswind bends the wakes up or down. Fly tight.",
      )

      // In 24 rows, there's no room for a gap above this.
      ui.label(
        "Press Space to toss your cap.",
        style: Style { color: :yellow, bold: true },
        align: :center,
      )
    })
  })
}
