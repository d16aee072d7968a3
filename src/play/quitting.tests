// A season isn't saved, so q asks before it loses one, and no other key loses it unasked.
import random
import ../catalog { Item }
import ../helpers { hoarding_draft }
import ../season { plain_allowances }
import ./game { Game, after_blank_notes, delivery_of, screen_on_day_one }
import ./keyboard { escape }

test "quitting in the middle of a season has to be confirmed" {
  var game = Game(0)
  expect game.screen_after("r\r\rq").contains("Abandon this season?")
  expect game.screen_after("n") == screen_on_day_one("r\r\r") and not game.session.has_quit()
  game.press("qy")
  expect game.session.has_quit()
}

test "on day 1, quitting has to be confirmed while a character is dropped" {
  var game = Game(0)
  expect game.screen_after("rq").contains("Abandon this season?")
  expect game.screen_after("n") == screen_on_day_one("r")
  expect game.screen_after("?q").contains("Abandon this season?")
  expect game.screen_after("n\ru") == screen_on_day_one("") and not game.session.has_quit()
  game.press("q")
  expect game.session.has_quit()
}

test "in practice, q asks first just while the season is going on" {
  var game = delivery_of(3)
  expect game.screen_after("tq").contains("Abandon this season?") and not game.session.has_quit()

  game = after_blank_notes()
  game.press("txq")
  expect game.session.has_quit()
}

test "after any keys, q asks first just when there's something to lose" (choices: List<u8>) {
  set_time_limit(120s)
  var game = Game(0)
  game.play_carelessly(each(0, 1, plain_allowances.size))
  for choice in choices { _ = game.press_any(choice, except_q: true) }

  before = game.screen_after("")
  is_at_stake = game.app.editor is some(editor)
    and (game.app.season.days.size > 0 or editor.draft.note() != game.app.season.order().text)
  screen = game.screen_after("q")
  if before.contains("Start the next season?") {
    expect screen == before and not game.session.has_quit()
    game.press("nq")
  }

  expect game.session.has_quit() == not is_at_stake
  if is_at_stake {
    expect screen.contains("Abandon this season?") and game.screen_after("n") == before
  }
}

type Choices = List<u8> where it.size <= 20

test "only y, in answer to a question, loses days that were sent" (choices: Choices) {
  set_time_limit(120s)
  var game = Game(0)
  game.play_cuts(List.filled(each(1, 9, 10), 0))
  for choice in choices {
    (screen, before) = (game.screen_after(""), copy game.app.season)
    event = game.press_any(choice)
    if game.session.has_quit()
        or game.app.season.days.first_items(before.days.size) != before.days {
      was_asked =
        screen.contains("Start the next season?") or screen.contains("Abandon this season?")
      expect (was_asked and event is :key(:char('y'), :plain))
        or (before.is_over() and event is :key(:char('q'), :plain))
      return
    }
  }
}

test "the question about quitting covers no part of an abbreviation" (seed: Int) {
  var game = Game(seed), rng = random.new(seed)
  for _ in 0..5 { game.play_day(hoarding_draft(edit rng, game.app.season)) }

  before = game.rows_after(each("", "k", "dt", "dtk"))
  for at, row in game.rows_after("q") {
    shown = row.replace("Abandon this season?", "").replace("y quit n keep playing", "")
    if before[at].words().any(word => Item.from_name(word) is not none) {
      expect shown.words().all(word => before[at].words().has(word))
    }
  }
}

// The columns from one corner of the question's box to the other.
fn question_width(screen: Str) -> Size {
  top = screen.lines().first_where(row => row.contains("Abandon this season?"))
    else panic("it doesn't ask")
  row = top.char_list()
  start = row.find_last_where(character => character == '╭') else panic("it has no corner")
  (row[start..].find('╮') else panic("it has no other corner")) + 1
}

test "the question about quitting keeps other keys from practice, and is wider over k's page" {
  var game = delivery_of(1)
  hinted = game.runs_after("th")
  expect question_width(game.screen_after("q")) == 50
  game.expect_ignores(["x", "u", "h", "\r"])
  expect game.runs_after(escape) == hinted

  knowledge = game.runs_after("k")
  expect question_width(game.screen_after("q")) == 80 and game.runs_after(escape) == knowledge
}
