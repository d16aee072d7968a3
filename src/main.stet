// short-note
//
// Plays Short Note Down the Mountain on the terminal.
import cli
import io
import screen_io { ScreenIo }
import terminal
import extra/term_ui as ui
import ./app { App }
import ./view

// Trim a mountain hut's supply order without letting the storekeeper misread it.
data Options {
  season: Int?,  // play season N, which always has the same guests
}

Options is cli.Cli { season as "--season N" }

// A season that's chosen at random has a number that's short enough to pass on to a friend.
const random_seasons = 100_000

// How long the program has to finish after a signal such as SIGTERM.
const time_to_stop = 5s

// Takes over the terminal, runs the view until it ends, and then puts the terminal back.
fn run_on_screen(edit app: App) -> ui.Ending {
  options = ui.Options { uses_mouse: false }
  (ending, received) = terminal.full_screen(time_to_stop, screen => with ScreenIo = screen.io() {
    ui.run(edit app, options, (edit draft, edit provider) => with ui.View = edit provider {
      view.show(edit draft)
    })
  })

  // If a signal stopped the program, it exits by that signal once main has returned.
  if received is some(signal) { Signals.exit_with_signal(signal) }
  ending
}

fn main() -> u8 {
  options = cli.read<Options>("short-note") catch e { return cli.report(e) }
  var app = App(options.season else Random.below(random_seasons))
  ending = run_on_screen(edit app) catch e {
    return io.report(1, "short-note: can't use the terminal: {e}")
  }

  match ending {
    :quit => 0
    :interrupted => 130  // as a shell reports Ctrl-C
  }
}
