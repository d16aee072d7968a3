// A season isn't saved, so its number has to be on the screen, and has to bring it back.
import ../catalog { Item }
import ./game { Game, finished_season, shows_all }
import ./keyboard { escape }

fn number_shown(screen: Str) -> Int? { screen.cut_text("Season ").1?.words().first()?.to_int() }

// Plays the season beside one that's started from the number on its first writing page.
fn expect_number_brings_it_back(edit game: Game) {
  first_page = game.screen_after("")
  expect first_page.contains("Season ")
  number = number_shown(first_page) else panic("the number isn't whole")
  var again = Game(number)
  while not game.app.season.is_over() {
    expect game.app.season.order() == again.app.season.order()
    real = game.screen_after("")
    game.play_cuts([0])
    again.play_cuts([0])
    for screen in [real, game.screen_after("dt")] {
      expect number_shown(screen) == number and shows_all(screen, ["The order", "q quit"])
      expect Item.all.all(item => screen.contains("{item.name.pad_end(8)}"))
    }

    game.press(escape)
    game.press("\r")
  }
}

test "each writing page has the number that brings the same guests on all ten days" (seed: Int) {
  set_time_limit(120s)
  var game = Game(seed)
  expect_number_brings_it_back(edit game)
}

test "the next season shows a number that brings it back, even after the largest number" {
  var game = finished_season(each(-1, Int.max_value()))
  game.press("ny")
  expect_number_brings_it_back(edit game)
}
