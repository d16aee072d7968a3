// Plays on terminals that differ from the usual one.
import ./game { Game, shows_all }

const notice = "Needs 80 by 24"
const title = " ▲ Short Note Down the Mountain"

fn Game.resized(edit self, columns: Int, rows: Int) -> Text {
  @session.resize((columns, rows))
  @screen_after("")
}

test "a terminal that's a row or a column short is told so" {
  var game = Game(0)
  (columns, rows) = each((80, 23), (79, 24))
  _ = game.resized(columns, rows)
  for (keys, page) in [
    ("?", "How to play"),
    ("\r", "The order"),
    ("k", "All that he knows"),
    ("\rr\r", "The mule is back"),
  ] {
    screen = game.screen_after(keys)
    expect screen.starts_with(notice) and screen.contains(page)
  }
}

test "the notice comes and goes with the size, and the draft, cursor and undo are kept" {
  var game = Game(0), unresized = Game(0)
  _ = game.resized(80, 23)
  expect shows_all(game.screen_after("x"), [notice, "75 of 34"])

  screen = game.resized(80, 24)
  expect screen.starts_with(title) and shows_all(screen, ["chains  4", "pears   3", "straw   7"])
  expect game.runs_after("") == unresized.runs_after("x")
  expect game.screen_after("u").contains("76 of 34")
  expect game.resized(120, 23).starts_with(notice)
}
