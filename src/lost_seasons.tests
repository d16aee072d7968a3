// A season isn't saved, so these check through the screen that it's hard to lose one.
import ./game { Game, finished_season, shows_all }

const escape = "\x1b"
const question = "Start the next season?"

test "n asks before it starts the next season" {
  var game = finished_season(10)
  last_page = game.runs_after("")
  _ = game.press("tn{escape}")
  asking = game.screen_after("n")
  expect shows_all(asking, [question, "y start it", "n or Esc go back"])
  expect game.screen_after("\rtdq") == asking and not game.session.has_quit()

  expect game.runs_after("n") == last_page and game.screen_after("").contains("124 of 786")
  expect game.screen_after("t").contains("Practice: day 10")
  _ = game.press(escape)
  expect game.screen_after("n") == asking and game.runs_after(escape) == last_page

  expect shows_all(game.screen_after("ny"), ["Day 1 of 10", " of 34 characters"])
  expect game.open_draft().order.lines.map(line => "{line.party.size} {line.party.dish.name}")
    == ["3 pasta", "4 cheese", "4 peas", "8 beans"]
}
