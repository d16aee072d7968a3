// Each editing key does its job, on the real draft and in practice.
import ../editor { Command }
import ./game { Game, delivery_of, screen_on_day_one, shows_all }
import ./keyboard { codes_for, ctrl_h, down, right }

test "keys trim the note" {
  expect screen_on_day_one("r").contains("4·beans·7·carrots·3·stew·4·pears__┃")
  expect screen_on_day_one("rs{right}  {down}n{down}w").contains("4bnscarrots34pears_")
  expect screen_on_day_one("rsu").contains("32 of 34")
}

test "Ctrl-H drops the character before, as Backspace does" {
  var game = Game(0)
  expect shows_all(game.screen_after(ctrl_h + ctrl_h), ["74 of 34", "4·tins·obeans"])
  expect shows_all(game.screen_after("u"), ["75 of 34", "4·tins·ofbeans"])
}

test "in practice, Ctrl-H drops the character before, and isn't taken for h" {
  var game = delivery_of(1)
  screen = game.screen_after("t{right}{ctrl_h}")
  expect shows_all(screen, ["Practice: day 1", "4eanscars3stew4pears_", "It fits. Enter tries it"])
}

type Choices = List<u8> where it.size <= 12

test "a key does its job and no other, whichever code the terminal sends" (choices: Choices) {
  set_time_limit(120s)
  var game = Game(0)
  game.press(each("", "r\rt"))
  for choice in choices {
    command = Command.all[choice % Command.all.size]
    before = copy game
    game.app.apply(command)
    expected = copy game.app
    for code in codes_for(command) {
      game = copy before
      game.press(code)
      expect game.app == expected
    }
  }
}
