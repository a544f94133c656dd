// The lines above and below the picture: how far the flock has come, and how each cap is doing.
import extra/term_ui as ui
import extra/tui { Color, Frame, Style }
import ./cap { Cap, Condition, full_strength }
import ./class { Graduate }
import ./journey { Journey }
import ./news { Urgency }
import ./route
import ./ticker { Ticker }
import ./wind { Wind }
import ./wording

const faint = Style { dim: true }
const strong = Style { bold: true }
const trail = Style { color: :yellow, bold: true }
const windy = Style { color: :cyan, bold: true }

// The track has two cells for each leg, so the flock's own mark never hides a leg's wind.
const track_step = route.leg / 2

fn draw_track(edit frame: Frame, journey: Journey) {
  flown = journey.distance / track_step
  for step in 0..route.length / track_step {
    wind = journey.route.wind_at(step * track_step)
    style = if step < flown { trail } else if wind == :still { faint } else { windy }
    if step == flown {
      frame.append(">", trail)
    } else if wind != :still {
      frame.append(wind.arrow, style)
    } else {
      frame.append(if step < flown { "━" } else { "─" }, style)
    }
  }

  frame.append(if journey.distance == route.length { ">" } else { " " }, trail)
}

table wind_name(wind: Wind) -> Str {
  :still     => "still air"
  :headwind  => "headwind"
  :updraft   => "crosswind"
  :downdraft => "crosswind"
}

pub fn progress(journey: Journey) {
  ui.canvas(height: :fixed(1), (edit frame) => {
    frame.put(1, 0, "Commencement ", Style {})
    draw_track(edit frame, journey)
    frame.append("Cape Gown", Style {})
    if journey.flock.flying.first() is some(leader) {
      wind = leader.wind(journey.route, journey.distance)
      name = "{wind_name(wind)} {wind.arrow}".trim().pad_start(11)
      frame.put(frame.columns - 30, 0, name, if wind == :still { faint } else { windy })
    }

    frame.put(frame.columns - 18, 0, "{journey.shape.spread.name} V".pad_start(8), strong)
    frame.put(frame.columns - 9, 0, "{journey.flock.flying.size} aloft".pad_start(8), strong)
  })
}

// This lies on the grass at the picture's right, clear of the statue or the beach where a flight
// ends. Part of a route's number would read as another, so it's left out if it needs more `room`.
fn draw_milestone(edit frame: Frame, route_number: Int, journey: Journey, room: Int) {
  mile = "{journey.distance}".pad_end(4)
  short = " {journey.degree.title} · mile {mile} "
  long = " Route {route_number} ·{short}"
  text = if long.char_count() <= room { long } else { short }
  frame.put(frame.columns - text.char_count(), frame.rows - 1, text, Style {})
}

table story_style(urgency: Urgency) -> Style {
  :chatter  => Style { italic: true }
  :warning  => Style { color: :yellow, bold: true }
  :farewell => Style { color: :cyan, bold: true }
}

pub fn commentary(ticker: Ticker, journey: Journey) {
  ui.canvas(height: :fixed(1), (edit frame) => {
    if ticker.story is some(story) {
      frame.put(1, 0, ticker.line(journey), story_style(story.urgency()))
    }
  })
}

// A wind's warning mustn't be missed, so if another story has its line, it goes on the grass above.
pub fn draw_on_grass(edit frame: Frame, route_number: Int, ticker: Ticker, journey: Journey) {
  var room: Int = frame.columns
  if news.forecast(journey) is some(forecast) and ticker.story != forecast {
    text = wording.line(forecast, journey)
    frame.put(0, frame.rows - 1, " {text} ", story_style(:warning))

    // The milestone can share the blank after it.
    room -= 1 + text.char_count()
  }

  draw_milestone(edit frame, route_number, journey, room)
}

const bar_width = 6
const eighths = ["", "▏", "▎", "▍", "▌", "▋", "▊", "▉"]

// This rounds up, so that a cap that's still flying never shows an empty bar.
fn bar(strength: cap.Strength) -> Text {
  filled = (strength * bar_width * 8).ceil_div(full_strength)
  "█".repeat(filled / 8) + eighths[filled % 8]
}

// Which way a cap's strength is going.
fn trend(flier: Cap) -> Str {
  if flier.effort < 0 { return "+" }
  if flier.effort < 10 { return "" }
  if flier.effort < 70 { "-" } else { "--" }
}

table bar_color(condition: Condition) -> Color {
  :fresh  => :green
  :tired  => :yellow
  :fading => :red
}

fn draw_entry(edit frame: Frame, column: Int, graduate: Graduate, journey: Journey) {
  place = journey.flock.place_of(graduate) else {
    frame.put(column, 0, graduate.first_name, faint)
    return frame.put(column, 1, "statue", faint)
  }

  flier = journey.flock.flying[place]
  color = bar_color(flier.condition())
  frame.put(column, 0, graduate.first_name, Style { bold: true, reverse: place == 0 })
  frame.append(trend(flier), Style { color: if flier.effort < 0 { :green } else { :red } })
  frame.put(column, 1, "·".repeat(bar_width), faint)
  frame.put(column, 1, bar(flier.strength), Style { color })
}

// Each name keeps its own column, whatever place its cap has, so that it's easy to find.
pub fn roster(journey: Journey) {
  ui.canvas(height: :fixed(2), (edit frame) => {
    for index, graduate in Graduate.all {
      draw_entry(edit frame, 1 + index * (bar_width + 1), graduate, journey)
    }
  })
}

// Lists each key with what it does.
pub fn keys(help: [(Str, Str)]) {
  ui.canvas(height: :fixed(1), (edit frame) => {
    frame.put(0, 0, " ", faint)
    for (key, action) in help {
      frame.append(key, strong)
      frame.append(" {action}  ", faint)
    }
  })
}

// This takes the place of the keys, so that it hides nothing.
pub fn pause_notice() {
  ui.canvas(height: :fixed(1), (edit frame) => {
    frame.put(1, 0, " Paused. ", Style { color: :yellow, bold: true, reverse: true })
    frame.append(" Press Space or P to fly on, or Q to quit.", strong)
  })
}

expect bar(0) == "" and bar(1) == "▏" and bar(full_strength / 2) == "███"
expect bar(full_strength) == "██████"
