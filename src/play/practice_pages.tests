// The pages of practice. What h does on them is in hints.tests.
import random
import ../helpers
import ./game { Game, abbreviations, after_blank_notes, delivery_of, shows_all }
import ./keyboard { down, escape, home, right, up }

test "t and h do nothing on the real writing page" {
  var game = if each(true, false) { Game(0) } else { delivery_of(1) }
  before = game.screen_after("\rx")
  expect game.screen_after(each("t", "h")) == before and game.app.practice() is none
}

test "practice opens with the real draft, and with that morning's pantry and storekeeper" {
  var game = delivery_of(1)
  expect shows_all(game.screen_after(""), ["You got   37 of 54 points", "t practice"])
  expect shows_all(game.screen_after("t"), [
    "Practice: day 1",
    "Points: 37 of 54",
    "4beanscars3stew4pears_",
    "21 of 34 characters",
    "In the pantry: 4 beans",
  ])

  expect abbreviations(game.rows_after("")).is_empty()
    and abbreviations(game.rows_after("k")).is_empty()
  expect shows_all(game.screen_after(""), ["Practice: day 1", "In the pantry: 4 beans"])
  expect game.screen_after(each("\r", escape)).contains("4beanscars3stew4pears_")
}

test "the storekeeper learns nothing from a try" {
  var game = delivery_of(1)
  first = game.screen_after("t\r")
  expect shows_all(first, ["Practice: day 1", "became 2 cards", "cards    9 =", "carrots  7 ="])
  expect not first.contains("known abbreviation") and game.screen_after("\r\r") == first
}

test "a try shows its points beside the real ones, and goes back to the draft, cursor and undo" {
  var game = delivery_of(1)
  (opened, edited) = (game.screen_after("t"), game.runs_after("{down}n{right}"))
  expect game.screen_after("\r")
    .contains("37 of 54 points in this try, and 37 of 54 with your real")
  expect game.runs_after("\r") == edited
  expect shows_all(game.screen_after("{right}{right}x\r"), [
    "He packed 4 beans, 7 carrots",
    "54 of 54 points in this try, and 37 of 54 with your real note",
    "Points: 37 of 54",
  ])

  expect game.screen_after("\ruu{up}") == opened
}

test "[ and ] open the other days that were sent, each from its real draft" {
  var game = delivery_of(3)
  third = game.screen_after("t")
  expect third.contains("6cart3st3prbe_") and game.screen_after("]") == third
  expect shows_all(game.screen_after("x["), ["Practice: day 2", "3pears4peas4bns6pt_", "18 of 27"])
  expect abbreviations(game.rows_after("")) == ["cars"]
  expect shows_all(game.screen_after("{home}{right}{"x".repeat(9)}{down}{home}{right}x\r"), [
    "28 of 27", "Drop 1 more first",
  ])

  first = game.screen_after("[x")
  expect first.contains("Practice: day 1") and game.screen_after("[") == first
  expect game.screen_after("]]") == third
}

test "the help goes back to the practice draft, from any page of practice" {
  var game = delivery_of(1)
  draft = game.runs_after("tx")
  game.press(each("", "k", "\r"))
  expect shows_all(game.screen_after("?"), ["Practice: day 1", "How the storekeeper reads"])
  expect game.runs_after(each("\r", escape)) == draft
}

test "practice ignores d and t, and a try's delivery ignores the draft's keys too" {
  var game = delivery_of(1)
  draft = game.runs_after("t")
  game.expect_ignores(["d", "t"])
  expect game.screen_after("\r").contains("in this try")
  game.expect_ignores([escape, "k", "h", "[", "]", "d", "t"])
  expect shows_all(game.screen_after("?"), ["Practice: day 1", "Enter back to the draft"])
  expect game.runs_after(escape) == draft
}

test "Escape leaves practice for the page where t was pressed" {
  var game = delivery_of(1)
  delivery = game.screen_after("")
  game.press("tx\r\r")
  expect game.screen_after(escape) == delivery
  expect shows_all(game.screen_after("\r"), ["Day 2 of", "Points: 37 of 54", "pantry: nothing"])
  expect abbreviations(game.rows_after("")) == ["cars"] and game.screen_after("").contains("2 cars")
}

test "a season that's over can be practiced, and the next one has no past days" {
  var game = after_blank_notes()
  last_page = game.screen_after("")
  expect last_page.contains("t practice")
  expect shows_all(game.screen_after("t"), ["Practice: day 10", "0 of 5 characters"])
  expect game.screen_after(escape) == last_page

  game.press("ny")
  expect game.screen_after("r\rt[").contains("Practice: day 1 ")
}

test "every key of the practice draft fits in 80 by 24" {
  var game = after_blank_notes()
  screen = game.screen_after("t")
  expect screen.contains(
    "Enter try  u undo  h hint  [ ] day  k all he knows  ? help  Esc leave  q quit"
  )
}

// Presses keys that practice listens for, other than q, and then leaves it.
fn fool_around(edit game: Game, edit rng: random.Rng) {
  game.press("t")
  for _ in 0..15 {
    if game.app.practice() is none { game.press("t") }
    _ = game.press_any(rng.below(10_000), except_q: true)
  }

  if game.app.practice() is not none { game.press("?\r{escape}") }
}

test "whatever is tried in between, the real pages and today's draft are the same" (seed: Int) {
  set_time_limit(120s)
  var game = Game(seed), unpracticed = Game(seed), rng = random.new(seed)
  while not game.app.season.is_over() {
    draft = helpers.sendable_draft(edit rng, game.app.season)
    _ = (game.change_to(draft), unpracticed.change_to(draft))
    if not game.app.season.days.is_empty() {
      game.press("d")
      fool_around(edit game, edit rng)
      game.press("\r")
    }

    expect game.app == unpracticed.app
    expect game.read_page("\r") == unpracticed.read_page("\r")
  }

  fool_around(edit game, edit rng)
  expect game.screen_after("") == unpracticed.screen_after("")
}
