// These tests run the real main on a fake terminal. Time is simulated, so waiting takes no time.
import sockets { FakeSignals }
import system { FakeEnv, FakeLog, FakeStdin, FakeStdout }
import unix { FakeTerminal }
import extra/tui
import ./pilot

with Env = FakeEnv.new(),
  Log = FakeLog.new(),
  Signals = FakeSignals.new(),
  Stdin = FakeStdin { input: [], stays_open: true },
  Stdout, Console = FakeStdout.new(),
  Terminal = FakeTerminal.new()

test "q quits, and the terminal is put back" {
  // If the q were lost, the program would rightly keep running.
  run_as_written()
  Stdin.after(1s, " ")
  Stdin.after(2s, "q")
  expect main() == 0 and Terminal.mode is :normal
  expect Stdout.out.contains("steer")
}

test "Ctrl-C isn't a success" {
  run_as_written()
  Stdin.after(1s, "\x03")
  expect main() == 130
}

test "the terminal is put back after SIGTERM" {
  run_as_written()  // If the signal were lost, the program would rightly keep running.
  Signals.after(1s, :term)
  _ = main()
  expect Terminal.mode is :normal and Signals.exit_signal == :term
}

test "it says so if there's no terminal" {
  Terminal.attached = false
  expect main() == 1 and Log.lines.any(line => line.contains("can't use the terminal"))
}

// Presses these keys, waits, and returns the screen that's showing when it quits.
fn screen_after(arguments: [Text], keys: Str, wait: Duration) -> Text {
  run_as_written()
  Env.arguments = copy arguments
  Stdout.out.clear()
  Stdin.after(1s, keys)
  Stdin.after(wait, "q")
  expect main() == 0

  leave_screen = "\x1b[?1049l"
  var pane = tui.Pane.new(80, 24, 0)
  _ = pane.push(Stdout.out.cut_bytes(leave_screen).0)
  pane.frame(0).text()
}

// Tosses the caps, and leaves them alone until the roll has been called.
fn roll_call_after(arguments: [Text]) -> Text { screen_after(arguments, " ", 3m) }

test "--route flies the route that it names" {
  set_time_limit(120s)
  number = each(7, -3)
  screen = roll_call_after(["--route", "{number}"])
  expect screen.contains("Roll call for route {number} ")

  for each in pilot.play(number, :bachelor, (edit _) => {}).flock.settled {
    line = screen.lines().first_where(row => row.contains(" {each.cap.graduate.first_name} "))
    expect line is some(text) and text.contains("Settled on {each.statue.title},")
  }
}

test "without --route, the route is a random one" {
  set_time_limit(120s)
  Random.below.answer_next(4000)
  expect roll_call_after([]).contains("Roll call for route 4001 ")
}

test "a route that isn't a number is refused before the terminal is touched" {
  run_as_written()
  Env.arguments = ["--route", "south"]
  expect main() == 2 and not Terminal.has_set_mode
}

test "--degree chooses the degree, which is otherwise Bachelor's" {
  (arguments, choice) = each(
    ("--route 7", "[1 Bachelor's]"),
    ("--degree bachelor", "[1 Bachelor's]"),
    ("--degree master", "[2 Master's]"),
    ("--route 7 --degree doctor", "[3 Doctorate]"),
  )

  expect screen_after(arguments.words().map(word => "{word}"), "x", 2s).contains(choice)
}

test "any other degree is refused before the terminal is touched" {
  run_as_written()
  Env.arguments = ["--degree", each("dean", "doctorate", "doc", "Master", "2", "")]
  expect main() == 2 and not Terminal.has_set_mode
  expect Log.lines.any(line => line.contains("--degree"))
}
