// Reads his abbreviations and the pantry from the screen, and compares them with the season's.
import ./draft { Draft }
import ./game { Game }

const escape = "\x1b"

// Sends just the carrots' number and these letters of their name.
fn send_carrots(edit game: Game, number: Str, letters: Str) {
  var draft = Draft(game.app.season.order()), matched = 0
  line = draft.order.lines.first_where(line => line.party.dish == :carrots)
    else panic("carrots are on the order")
  for at, letter in copy draft.order.text.bytes {
    if line.name_start <= at < line.name_end and letters.get(matched) == letter {
      matched += 1
    } else if at != line.start {
      draft.drop(at, at + 1)
    }
  }

  expect draft.note() == number + letters
  _ = game.play_day(draft)
}

fn after_three_names_for_carrots() -> Game {
  var game = Game(7)
  send_carrots(edit game, "4", "carrot")
  send_carrots(edit game, "3", "carrts")
  send_carrots(edit game, "3", "carots")
  game
}

test "a list of abbreviations that doesn't fit has whole ones, and a count of the rest" {
  var game = after_three_names_for_carrots()
  expect game.press("").has("carrots 3 carrot +2 paste 2 stew 4")
}

test "k shows all that he knows, and the draft, its cursor and its undo are kept" {
  var game = after_three_names_for_carrots()
  (whole, trimmed) = (game.press(""), game.press("x"))
  editor = copy game.app.editor
  expect trimmed != whole

  page = game.press("k")
  expect page.has("carrots 3 carrot carrts carots") and page.has("In the pantry: nothing")
  expect game.press(each("\r", escape)) == trimmed and game.app.editor == editor
  expect game.press("u") == whole
}
