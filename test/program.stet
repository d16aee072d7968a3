// Runs the built program, PROGRAM, on a terminal of its own, for the scripts in this folder.
import exec
import net
import tasks
import extra/tui

// `screen` is a terminal emulator, on which the program's output is played.
pub type Program { terminal: net.ConnId, screen: tui.Pane }

// Starts it at 80 by 24, and calls `play` on its first page. That has to end with keys that quit.
pub fn run<E>(arguments: [Text], play: fn(edit Program) fails E) {
  path = Env.get("PROGRAM") else panic("PROGRAM isn't set")
  options = exec.Start {
    input: :terminal,
    output: :terminal,
    rows: 24,
    columns: 80,
    input_permit: exec.any_input(),
  }

  :started(child) =
    exec.start(exec.any_program(path, arguments), options) else panic("it didn't start")
  terminal = Exec.stream(child, :input) else panic("it has no terminal")
  var program = Program { terminal: terminal.id(), screen: tui.Pane.new(80, 24, 0) }
  program.wait_for("How to play")
  play(edit program)

  // Read to the end, since it can't end while the terminal's buffer is full.
  while tasks.limit_waits(10s, () => terminal.next()) is not none {}
  if not exec.wait_for_end(child) is :exited(0) { panic("it didn't end cleanly") }
}

pub fn Program.press(self, keys: Str) { @terminal.add(keys.bytes) }

pub fn Program.screen_text(self) -> Text { @screen.frame(0).text() }

pub fn Program.wait_for(edit self, text: Str) {
  while not @screen_text().contains(text) {
    output = tasks.limit_waits(10s, () => @terminal.next()) catch _ { none }
    _ = @screen.push(output else panic("it didn't show {text}, but {@screen_text()}"))
  }
}
