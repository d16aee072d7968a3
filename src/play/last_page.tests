// The page that sums up a season, and its question about starting the next.
import ../helpers
import ../players { Player }
import ../season { plain_allowances }
import ./game { Game, finished_season, shows_all }
import ./keyboard { codes_for, escape }

test "a season is played to its end, and then the next begins" {
  var game = Game(0)
  for _ in plain_allowances {
    // Unlike Game.change_to, this goes through the keys.
    commands = helpers.commands_between(game.open_draft(), Player.careful.trim(game.app.season))
    game.press(commands.map(command => codes_for(command)[0]).join("") + "\r\r")
  }

  screen = game.screen_after("")
  expect screen.contains("You scored {Player.careful.play(0).percent()}%")
  expect game.app.season.days.all(day => screen.contains(day.note))
  expect game.screen_after("d").contains("The mule is back")
  expect game.screen_after("\rny").contains("Day 1 of 10") and game.app.season.seed == 1
}

test "the last page lists each day, and then the score, the verdict and the shed" {
  var game = finished_season(10)
  rows = game.rows_after("")
  expect rows[1] == "Day Note Points Hungry"
  expect rows[2] == "1 8·tins·of·soup·and·7·bags·of·carro 49/78 7"
  expect rows[5] == "4 8·tins·of·ste 24/84 20" and rows[11] == "10 0/78 26"
  expect rows[13..16] == [
    "The battery is dead. You scored 15%.",
    "Word has spread, and the climbers now take the other ridge.",
    "In the shed: 2 oars",
  ]
}

test "the last page ignores Enter, k and h, and the help goes back to it" {
  var game = finished_season(10)
  last_page = game.runs_after("")
  game.expect_ignores(["\r", "k", "h"])
  expect game.screen_after("?").contains("How to play") and game.runs_after(escape) == last_page
}

test "n asks before it starts the next season" {
  var game = finished_season(10)
  last_page = game.runs_after("")
  game.press("tn{escape}")
  asking = game.screen_after("n")
  expect shows_all(asking, ["Start the next season?", "y start it", "n or Esc go back"])
  expect game.screen_after("\rtdq") == asking and not game.session.has_quit()

  expect game.runs_after("n") == last_page and game.screen_after("").contains("124 of 786")
  expect shows_all(game.screen_after("t"), ["Practice: day 10", "Season 10 "])
  game.press(escape)
  expect game.screen_after("n") == asking and game.runs_after(escape) == last_page

  expect shows_all(game.screen_after("ny"), ["Day 1 of 10", "Season 11 ", " of 34 characters"])
  expect game.open_draft().order.lines.map(line => "{line.party.size} {line.party.dish.name}")
    == ["3 pasta", "4 cheese", "4 peas", "8 beans"]
}

test "while the question about the next season is open, other keys do nothing" {
  var game = finished_season(0)
  game.press("n")
  var keys = ["A", "B", "C", "D", "H", "F", "3~", "5~", "6~"].map(code => "{escape}[{code}")
  for byte in u8(0)..128 {
    if byte is not 'y' | 'n' | '\x1b' | '\x03' { keys.push("{Char(byte)}") }
  }

  game.expect_ignores(keys.map(key => key[..]))
}
