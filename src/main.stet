// mortarboards [--route N] [--degree bachelor|master|doctor]
//
// A game about leading a flock of graduation caps south.
import cli
import io
import screen_io { ScreenIo }
import terminal
import extra/term_ui as ui
import ./app { App }
import ./degree { Degree }
import ./view

// Lead a flock of graduation caps south.
data Options {
  route: Int?,                 // fly this numbered route, and not a random one
  degree: Degree = :bachelor,  // how windy the flight is
}

Options is cli.Cli { route as "--route N", degree as "--degree" }

// How long the program has to finish after a signal such as SIGTERM.
const time_to_stop = 5s

// Takes over the terminal, runs the view until it ends, and then puts the terminal back.
fn run_on_screen(edit app: App) -> ui.Ending {
  (ending, received) = terminal.full_screen(time_to_stop, screen => with ScreenIo = screen.io() {
    ui.run(
      edit app,
      ui.Options { uses_mouse: false },
      (edit draft, edit provider) => with ui.View = edit provider { view.show(edit draft) },
    )
  })

  // If a signal stopped the program, it exits by that signal once main has returned.
  if received is some(signal) { Signals.exit_with_signal(signal) }
  ending
}

fn main() -> u8 {
  options = cli.read<Options>("mortarboards") catch e { return cli.report(e) }
  var app = App.new(options.route else view.random_route(), options.degree)
  ending = run_on_screen(edit app) catch e {
    return io.report(1, "mortarboards: can't use the terminal: {e}")
  }

  match ending {
    :quit => 0
    :interrupted => 130  // as a shell reports Ctrl-C
  }
}
