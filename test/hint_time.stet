// Times h in the built program, PROGRAM, on every day of some seasons in which it has the most to
// search, both with the most that can be carried over and with nothing.
import exec
import net
import tasks
import extra/tui

const time_limit = 1s
const seasons: List<Int> = [0, 1, 19]

// Drops every word of a whole order, or puts every word of an empty draft back.
const toggle_every_word: Text = "\x1b[H" + "w".repeat(19)

// The size of each day's note. The first list saves all that it can, and the second saves nothing.
const note_sizes: List<List<Size>> = [[0; 10], [34, 21, 16, 13, 11, 0, 0, 0, 0, 0]]

// Trims a whole order to its first characters, sends it and goes on.
fn send_keys(size: Size) -> Text {
  toggle_every_word + "\x1b[D".repeat(80) + "x".repeat(size) + "\r\r"
}

// Plays the program's output on `screen`, which is a terminal emulator, until that shows `text`.
fn wait_for(terminal: net.Conn, edit screen: tui.Pane, text: Str) {
  while not screen.frame(0).text().contains(text) {
    output = tasks.limit_waits(10s, () => terminal.next()) catch _ { none }
    _ = screen.push(output else panic("it didn't show {text}, but {screen.frame(0).text()}"))
  }
}

// Presses h on the practice draft, of which the screen says `status`, and then undoes it.
fn time_hint(terminal: net.Conn, edit screen: tui.Pane, status: Str) {
  wait_for(terminal, edit screen, status)
  start = Clock.monotonic()
  terminal.add("h".bytes)
  wait_for(terminal, edit screen, "Changed")
  elapsed = Clock.monotonic() - start
  if elapsed > time_limit { panic("h took {elapsed} for {screen.frame(0).text()}") }

  terminal.add("u".bytes)
  wait_for(terminal, edit screen, status)
}

fn time_season(season: Int, sizes: [Size]) {
  program = Env.get("PROGRAM") else panic("PROGRAM isn't set")
  command = exec.any_program(program, ["--season", "{season}"])
  options = exec.Start {
    input: :terminal,
    output: :terminal,
    rows: 24,
    columns: 80,
    input_permit: exec.any_input(),
  }

  :started(child) = exec.start(command, options) else panic("it didn't start")
  terminal = Exec.stream(child, :input) else panic("it has no terminal")
  var screen = tui.Pane.new(80, 24, 0)
  wait_for(terminal, edit screen, "How to play")
  terminal.add(("\r" + sizes.map(size => send_keys(size)).join("") + "t").bytes)
  for day in reverse 1..=10 {
    // It starts from the note that was sent, and then from the rest of the order.
    wait_for(terminal, edit screen, "Practice: day {day} ")
    time_hint(terminal, edit screen, "It fits.")
    terminal.add(toggle_every_word.bytes)
    time_hint(terminal, edit screen, "Drop ")
    terminal.add("[".bytes)
  }

  // Read to the end, since it can't end while the terminal's buffer is full.
  terminal.add("q".bytes)
  while tasks.limit_waits(10s, () => terminal.next()) is not none {}
  if not exec.wait_for_end(child) is :exited(0) { panic("it didn't end cleanly") }
}

fn main() {
  for season in seasons {
    for sizes in note_sizes { time_season(season, sizes) }
  }
}
