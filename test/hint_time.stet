// Times h in the built program, PROGRAM, on every day of some seasons in which it has the most to
// search, both with the most that can be carried over and with nothing.
import ./program { Program }

const time_limit = 1s
const seasons: List<Int> = [0, 1, 19]

// Drops every word of a whole order, or puts every word of an empty draft back.
const toggle_every_word: Text = "\x1b[H" + "w".repeat(19)

// The size of each day's note. The first list saves all that it can, and the second saves nothing.
const note_sizes: List<List<Size>> = [[0; 10], [34, 21, 16, 13, 11, 0, 0, 0, 0, 0]]

// Trims a whole order to its first characters, sends it and goes on.
fn send_keys(size: Size) -> Text {
  toggle_every_word + "\x1b[D".repeat(80) + "x".repeat(size) + "\r\r"
}

// Presses h on the practice draft, of which the screen says `status`, and then undoes it.
fn time_hint(edit game: Program, status: Str) {
  game.wait_for(status)
  start = Clock.monotonic()
  game.press("h")
  game.wait_for("Changed")
  elapsed = Clock.monotonic() - start
  if elapsed > time_limit { panic("h took {elapsed} for {game.screen_text()}") }

  game.press("u")
  game.wait_for(status)
}

fn time_season(edit game: Program, sizes: [Size]) {
  game.press("\r" + sizes.map(size => send_keys(size)).join("") + "t")
  for day in reverse 1..=10 {
    // It starts from the note that was sent, and then from the rest of the order.
    game.wait_for("Practice: day {day} ")
    time_hint(edit game, "It fits.")
    game.press(toggle_every_word)
    time_hint(edit game, "Drop ")
    game.press("[")
  }

  game.press("q")
}

fn main() {
  for season in seasons {
    for sizes in note_sizes {
      program.run(["--season", "{season}"], (edit game) => time_season(edit game, sizes))
    }
  }
}
