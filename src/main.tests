// These tests run the real main on a fake terminal. Time is simulated, so waiting takes no time.
import sockets { FakeSignals }
import system { FakeEnv, FakeLog, FakeStdin, FakeStdout }
import unix { FakeTerminal }
import ./play/keyboard { ctrl_c, home }

with Env = FakeEnv.new(),
  Log = FakeLog.new(),
  Signals = FakeSignals.new(),
  Stdin = FakeStdin { input: [], stays_open: true },
  Stdout, Console = FakeStdout.new(),
  Terminal = FakeTerminal.new()

test "q quits, and the terminal is put back" {
  // If the q were lost, the program would rightly keep running.
  run_as_written()
  Stdin.after(2s, "q")
  expect main() == 0 and Terminal.mode is :normal
  expect Stdout.out.contains("How to play")
}

test "Ctrl-C isn't a success" {
  run_as_written()
  Stdin.after(1s, ctrl_c)
  expect main() == 130
}

test "the terminal is put back after SIGTERM" {
  run_as_written()  // If the signal were lost, the program would rightly keep running.
  Signals.after(1s, :term)
  _ = main()
  expect Terminal.mode is :normal and Signals.exit_signal == :term
}

test "with no terminal, the program says so and fails" {
  Terminal.attached = false
  expect main() == 1 and Log.lines.any(line => line.contains("can't use the terminal"))
}

test "--season chooses the guests"
    with Env = FakeEnv { vars: Map(), arguments: ["--season", "0"] } {
  run_as_written()
  Stdin.after(1s, "\r")
  Stdin.after(2s, "q")
  expect main() == 0 and Stdout.out.contains("76 of 34 characters")
}

test "a wrong command line exits with 2, and says why on standard error alone" {
  (line, why) = each(
    ("--season x", "--season has to be an integer"),
    ("--season", "--season needs a value"),
    ("--season 9223372036854775808", "--season is out of range"),
    ("7", "it doesn't take any operands"),
  )

  with Env = FakeEnv { vars: Map(), arguments: line.words().map(word => Text(word)) } {
    expect main() == 2
  }

  expect Stdout.out.is_empty() and Log.lines.any(logged => logged.contains(why))
}

// Drops every word of the order, sends what's left and goes on.
const empty_note: Text = home + "w".repeat(19) + "\r\r"

test "Ctrl-C doesn't wait for an answer about the next season" {
  run_as_written()
  Stdin.after(1s, "\r{empty_note.repeat(10)}n")
  Stdin.after(2s, ctrl_c)
  expect main() == 130 and Stdout.out.contains("Start the next season?")
}

// Sends two empty notes, and presses Ctrl-C. Returns all that was drawn.
fn two_days(arguments: List<Text>) -> Text {
  Stdout.out.clear()
  Stdin.after(1s, "\r")
  Stdin.after(2s, empty_note)
  Stdin.after(3s, empty_note)
  Stdin.after(4s, ctrl_c)
  with Env = FakeEnv { vars: Map(), arguments } { expect main() == 130 }
  Stdout.out.utf8_lossy()
}

test "after Ctrl-C, the number that a random season showed brings it back" {
  run_as_written()
  drawn = two_days([])
  expect drawn.contains("Season ") and drawn.contains("for the ")
  number = drawn.cut_text("Season ").1?.words().first() else panic("a number follows")
  expect two_days(["--season", number]) == drawn
}

test "the longest number that --season takes is shown whole" {
  run_as_written()
  expect two_days(["--season", "-9223372036854775808"]).contains("Season -9223372036854775808")
}
