// What the screen shows, and what each key does.
import extra/term_ui as ui
import ./app { App }
import ./briefing
import ./class { Graduate }
import ./dashboard
import ./degree { Degree }
import ./journey { Journey }
import ./roll_call
import ./scenery
import ./sprites
import ./stage { Stage }

const tick = 100ms

// A wider window sees farther ahead, and a taller one gets margins.
const screen_columns = 80
const screen_rows = 24

// A random route gets a number that's short enough to remember.
pub fn random_route() -> Int { 1 + Random.below(9999) }

// This runs again after every key or timer, so it only changes the state inside a handler.
pub fn show(edit app: App) {
  ui.with_size((columns, rows) => {
    // The clock stops too, since nobody can steer what they can't see.
    if columns < screen_columns or rows < screen_rows {
      return ui.text(
        "Please make the window at least {screen_columns} by {screen_rows}, or press Q to quit."
      )
    }

    ui.spacer()
    ui.column(height: :fixed(screen_rows), () => {
      if app.journey.is_over() { ending(edit app) } else { flight(edit app) }
    })

    ui.spacer()

    match app.phase {
      :before_toss => briefing_dialog(edit app)
      :running => if ui.every("tick", tick) { app.tick() }
      :paused => run_if_asked(edit app)
    }
  })

  if is_letter_pressed('Q') { ui.quit() }
}

fn run_if_asked(edit app: App) {
  if ui.is_pressed(:char(' ')) { app.phase = :running }
  if is_letter_pressed('P') { app.phase = :running }
}

fn briefing_dialog(edit app: App) {
  ui.dialog("briefing", "The Mortarboards Fly South", width: :fixed(78), () => {
    briefing.show(app.journey.degree)
    for each in Degree.all {
      if ui.is_pressed(:char(each.key)) { app.choose(each) }
    }

    run_if_asked(edit app)

    // A dialog takes every key.
    if is_letter_pressed('Q') { ui.quit() }
  })
}

fn flight(edit app: App) {
  dashboard.progress(app.journey)
  picture(app)
  dashboard.commentary(app.ticker, app.journey)
  dashboard.roster(app.journey)
  if app.phase == :paused { return dashboard.pause_notice() }

  dashboard.keys([
    ("↑↓", "steer"),
    ("←→", "width"),
    ("Space", "new leader"),
    ("Enter/A-K", "call back"),
    ("P", "pause"),
    ("Q", "quit"),
  ])
  flight_keys(edit app)
  if is_letter_pressed('P') { app.phase = :paused }
}

// None of the flight's keys does anything here, so a late press can't skip the roll call.
fn ending(edit app: App) {
  roll_call.show(app.journey, app.route_number, app.names_read(), app.best_mark())
  dashboard.keys([("R", "fly this route again"), ("N", "new route"), ("Q", "quit")])
  if is_letter_pressed('R') { app.restart(app.route_number) }
  if is_letter_pressed('N') { app.restart(random_route()) }
}

// The screen shows capitals, so a letter works with or without Shift.
fn is_letter_pressed(letter: Char) -> Bool {
  is_capital = ui.is_pressed(:char(letter))
  is_small = ui.is_pressed(:char(letter.lower_ascii()))
  is_capital or is_small
}

fn flight_keys(edit app: App) {
  if ui.is_pressed(:up) { app.obey(:climb) }
  if ui.is_pressed(:down) { app.obey(:dive) }
  if ui.is_pressed(:left) { app.obey(:narrow) }
  if ui.is_pressed(:right) { app.obey(:widen) }
  if ui.is_pressed(:char(' ')) { app.obey(:relieve_leader) }
  if ui.is_pressed(:enter) { app.obey(:call_most_tired) }
  for graduate in Graduate.all {
    if is_letter_pressed(graduate.initial) { app.obey(:call(graduate)) }
  }
}

fn picture(app: App) {
  journey = app.journey
  ui.canvas(height: :fixed(stage.rows), (edit frame) => {
    window = Stage { route: journey.route, distance: journey.distance, width: frame.columns }
    scenery.draw(edit frame, window)
    sprites.draw(edit frame, window, journey)
    dashboard.draw_on_grass(edit frame, app.route_number, app.ticker, journey)
  })
}
