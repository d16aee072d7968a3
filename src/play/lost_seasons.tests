// A season isn't saved, so these check through the screen that it's hard to lose one.
import ../catalog { Item }
import ./game { Game, finished_season, shows_all }
import ./keyboard { escape }

const question = "Start the next season?"

test "n asks before it starts the next season" {
  var game = finished_season(10)
  last_page = game.runs_after("")
  game.press("tn{escape}")
  asking = game.screen_after("n")
  expect shows_all(asking, [question, "y start it", "n or Esc go back"])
  expect game.screen_after("\rtdq") == asking and not game.session.has_quit()

  expect game.runs_after("n") == last_page and game.screen_after("").contains("124 of 786")
  expect shows_all(game.screen_after("t"), ["Practice: day 10", "Season 10 "])
  game.press(escape)
  expect game.screen_after("n") == asking and game.runs_after(escape) == last_page

  expect shows_all(game.screen_after("ny"), ["Day 1 of 10", "Season 11 ", " of 34 characters"])
  expect game.open_draft().order.lines.map(line => "{line.party.size} {line.party.dish.name}")
    == ["3 pasta", "4 cheese", "4 peas", "8 beans"]
}

test "while it asks, other keys do nothing" {
  var game = finished_season(0)
  (asking, before) = (game.runs_after("n"), copy game.app)
  var keys = ["A", "B", "C", "D", "H", "F", "3~", "5~", "6~"].map(code => "{escape}[{code}")
  for byte in u8(0)..128 {
    if byte is not 'y' | 'n' | '\x1b' | '\x03' { keys.push("{Char(byte)}") }
  }

  for key in keys {
    expect game.runs_after(key) == asking and game.app == before and not game.session.has_quit()
  }
}

type Choices = List<u8> where it.size <= 20

test "only y, in answer to a question, loses days that were sent" (choices: Choices) {
  set_time_limit(120s)
  var game = Game(0)
  game.play_cuts(List.filled(each(1, 9, 10), 0))
  for choice in choices {
    (screen, before) = (game.screen_after(""), copy game.app.season)
    event = game.press_any(choice)
    if game.session.has_quit()
        or game.app.season.days.first_items(before.days.size) != before.days {
      was_asked = screen.contains(question) or screen.contains("Abandon this season?")
      expect (was_asked and event is :key(:char('y'), :plain))
        or (before.is_over() and event is :key(:char('q'), :plain))
      return
    }
  }
}

fn number_shown(screen: Str) -> Int? { screen.cut_text("Season ").1?.words().first()?.to_int() }

// Plays the season beside one that's started from the number on its first writing page.
fn expect_number_brings_it_back(edit game: Game) {
  first_page = game.screen_after("")
  expect first_page.contains("Season ")
  number = number_shown(first_page) else panic("the number isn't whole")
  var again = Game(number)
  while not game.app.season.is_over() {
    expect game.app.season.order() == again.app.season.order()
    real = game.screen_after("")
    game.play_cuts([0])
    again.play_cuts([0])
    for screen in [real, game.screen_after("dt")] {
      expect number_shown(screen) == number and shows_all(screen, ["The order", "q quit"])
      expect Item.all.all(item => screen.contains("{item.name.pad_end(8)}"))
    }

    game.press(escape)
    game.press("\r")
  }
}

test "each writing page has the number that brings the same guests on all ten days" (seed: Int) {
  set_time_limit(120s)
  var game = Game(seed)
  expect_number_brings_it_back(edit game)
}

test "so does the next season's, even after the largest number" {
  var game = finished_season(each(-1, Int.max_value()))
  game.press("ny")
  expect_number_brings_it_back(edit game)
}
