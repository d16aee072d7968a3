// Plays on terminals of other sizes than 80 by 24.
import ../season { plain_allowances }
import ./game { Game, finished_season, shows_all }

const notice = "Needs 80 by 24"
const title = " ▲ Short Note Down the Mountain"

test "a terminal that's a row or a column short is told so" {
  var game = Game(0)
  (columns, rows) = each((80, 23), (79, 24))
  _ = game.resized(columns, rows)
  for (keys, page) in [
    ("?", "How to play"),
    ("\r", "The order"),
    ("k", "All that he knows"),
    ("\rr\r", "The mule is back"),
  ] {
    screen = game.screen_after(keys)
    expect screen.starts_with(notice) and screen.contains(page)
  }
}

test "the size notice comes and goes, and the draft, cursor and undo are kept" {
  var game = Game(0), unresized = Game(0)
  _ = game.resized(80, 23)
  expect shows_all(game.screen_after("x"), [notice, "75 of 34"])

  screen = game.resized(80, 24)
  expect screen.starts_with(title) and shows_all(screen, ["chains  4", "pears   3", "straw   7"])
  expect game.runs_after("") == unresized.runs_after("x")
  expect game.screen_after("u").contains("76 of 34")
  expect game.resized(120, 23).starts_with(notice)
}

fn expect_right_top_row(edit game: Game, columns: Int, rows: Int) {
  screen = game.resized(columns, rows)
  if columns < 80 or rows < 24 {
    // A frame's text leaves out the spaces at the end of a row.
    top_row = screen.cut('\n').0.pad_end(columns)
    expect top_row.starts_with(notice.first_bytes(columns)) and not screen.contains("▲")
  } else {
    expect screen.starts_with(title) and not screen.contains(notice)
  }
}

fn expect_right_at_all_sizes(edit game: Game) {
  before = game.runs_after("")
  for columns in [1, 2, 13, 14, 15, 16, 20, 40, 79, 80, 81, 200] {
    for rows in [1, 2, 3, 5, 12, 23, 24, 25] { expect_right_top_row(edit game, columns, rows) }
  }

  _ = game.resized(80, 24)
  expect game.runs_after("") == before
}

test "every page says when the terminal is too small, with as much of the notice as fits" {
  set_time_limit(120s)
  var game = Game(0)
  game.press("r\r\r")
  game.press(each("", "?", "k", "d", "q", "dt", "dt?", "dtk", "dt\r"))
  expect_right_at_all_sizes(edit game)
}

test "the last page says when the terminal is too small, even under its question" {
  var game = finished_season(0)
  game.press(each("", "n"))
  expect_right_at_all_sizes(edit game)
}

type Rows = Int where 1 <= it <= 40
type Columns = Int where 1 <= it <= 120
type Steps = List<(u8, Columns, Rows)> where it.size <= 20

test "keys do the same, whatever the terminal's size is at the time" (steps: Steps) {
  set_time_limit(120s)
  var game = Game(0)
  game.play_cuts(List.filled(each(0, 1, 10), 0))
  var unresized = copy game
  for (choice, columns, rows) in steps {
    expect_right_top_row(edit game, columns, rows)
    game.press_event(unresized.press_any(choice))
    expect game.app == unresized.app
    if game.session.has_quit() { return }
  }
}

test "any keys work, on any day and any screen" (days: u8, choices: List<u8>, size: (u8, u8)) {
  set_time_limit(120s)
  var game = Game(0)
  game.play_carelessly(Int(days) % (plain_allowances.size + 1))
  _ = game.resized(size.0, size.1)
  for choice in choices {
    if game.session.has_quit() { break }
    _ = game.press_any(choice)
    expect (game.app.editor is none) == game.app.season.is_over()
  }
}
