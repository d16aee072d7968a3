// Practices through the screen. The examples are in season 0, whose first order is 4 beans,
// 7 carrots, 3 stew and 4 pears.
import random
import ./catalog { Item }
import ./game { Game }
import ./helpers

const escape = "\x1b"
const right = "\x1b[C"

// Sends a note that keeps these characters of each line's number and name, and stays on its
// delivery.
fn send(edit game: Game, lines: [Str]) {
  game.trim(helpers.draft_keeping(game.app.season.order(), lines))
  _ = game.press("\r")
  expect game.app.page is :delivery
}

// Stops on the delivery of this day.
fn sitting(day: Size) -> Game {
  notes = [
    ["4beans", "cars", "3stew", "4pears"],
    ["3pears", "4peas", "4bns", "6pt"],
    ["6cart", "3st", "3pr", "be"],
  ]

  var game = Game(0)
  for at, lines in notes[..day] {
    if at > 0 { _ = game.press("\r") }
    send(edit game, lines)
  }

  game
}

fn shows_all(screen: Str, parts: [Str]) -> Bool { parts.all(part => screen.contains(part)) }

// The words in the catalog that are neither names nor quantities.
fn abbreviations(rows: [Text]) -> List<Text> {
  catalog = rows.join(" ").cut_text("abbreviations he knows").1 else panic("there's no catalog")
  catalog.cut_text("←").0
    .words()
    .map(word => Text(word.trim_prefix("▸")))
    .filter(word => { Item.from_name(word) is none and word.to_int() is none })
}

test "t and h do nothing on the real writing page" {
  var game = if each(true, false) { Game(0) } else { sitting(1) }
  before = game.screen_after("\rx")
  expect game.screen_after(each("t", "h")) == before and game.app.practice is none
}

test "practice opens with the real draft, and with that morning's pantry and storekeeper" {
  var game = sitting(1)
  expect shows_all(game.screen_after(""), ["You got   37 of 54 points", "t practice"])
  expect shows_all(game.screen_after("t"), [
    "Practice: day 1",
    "Points: 37 of 54",
    "4beanscars3stew4pears_",
    "21 of 34 characters",
    "In the pantry: 4 beans",
  ])

  expect abbreviations(game.press("")).is_empty() and abbreviations(game.press("k")).is_empty()
  expect shows_all(game.screen_after(""), ["Practice: day 1", "In the pantry: 4 beans"])
  expect game.screen_after(each("\r", escape)).contains("4beanscars3stew4pears_")
}

test "he learns nothing from a try" {
  var game = sitting(1)
  first = game.screen_after("t\r")
  expect shows_all(first, ["Practice: day 1", "became 2 cards", "cards    9 =", "carrots  7 ="])
  expect not first.contains("known abbreviation") and game.screen_after("\r\r") == first
}

test "a try shows its points beside the real ones, and goes back to the draft, cursor and undo" {
  var game = sitting(1)
  (opened, edited) = (game.screen_after("t"), game.runs_after("\x1b[Bn{right}"))
  expect game.screen_after("\r")
    .contains("37 of 54 points in this try, and 37 of 54 with your real")
  expect game.runs_after("\r") == edited
  expect shows_all(game.screen_after("{right}{right}x\r"), [
    "He packed 4 beans, 7 carrots",
    "54 of 54 points in this try, and 37 of 54 with your real note",
    "Points: 37 of 54",
  ])

  expect game.screen_after("\ruu\x1b[A") == opened
}

test "[ and ] open the other days that were sent, each from its real draft" {
  var game = sitting(3)
  third = game.screen_after("t")
  expect third.contains("6cart3st3prbe_") and game.screen_after("]") == third
  expect shows_all(game.screen_after("x["), ["Practice: day 2", "3pears4peas4bns6pt_", "18 of 21"])
  expect abbreviations(game.press("")) == ["cars"]
  expect shows_all(game.screen_after("\x1b[H{right}{right}xxxx\r"), [
    "22 of 21", "Drop 1 more first",
  ])

  first = game.screen_after("[x")
  expect first.contains("Practice: day 1") and game.screen_after("[") == first
  expect game.screen_after("]]") == third
}

test "the help goes back to the practice draft, from any page of practice" {
  var game = sitting(1)
  draft = game.runs_after("tx")
  _ = game.press(each("", "k", "\r"))
  expect shows_all(game.screen_after("?"), ["Practice: day 1", "How the storekeeper reads"])
  expect game.runs_after(each("\r", escape)) == draft
}

test "Escape goes back to the page where t was pressed" {
  var game = sitting(1)
  delivery = game.screen_after("")
  _ = game.press("tx\r\r")
  expect game.screen_after(escape) == delivery
  expect shows_all(game.screen_after("\r"), ["Day 2 of", "Points: 37 of 54", "pantry: nothing"])
  expect abbreviations(game.press("")) == ["cars"] and game.screen_after("").contains("2 cars")
}

test "in practice, q asks first just while the season is going on" {
  var game = sitting(3)
  expect game.screen_after("tq").contains("Abandon this season?") and not game.session.has_quit()

  game = after_empty_notes()
  _ = game.press("txq")
  expect game.session.has_quit()
}

// Stops on the season's last page.
fn after_empty_notes() -> Game {
  var game = Game(0)
  while not game.app.season.is_over() {
    send(edit game, ["", "", "", ""])
    _ = game.press("\r")
  }

  game
}

test "a season that's over can be practiced, and the next one has no past days" {
  var game = after_empty_notes()
  last_page = game.screen_after("")
  expect last_page.contains("t practice")
  expect shows_all(game.screen_after("t"), ["Practice: day 10", "0 of 5 characters"])
  expect game.screen_after(escape) == last_page

  _ = game.press("n")
  expect game.screen_after("r\rt[").contains("Practice: day 1 ")
}

// Presses keys that practice listens for, other than q, and then leaves it.
fn fool_around(edit game: Game, edit rng: random.Rng) {
  _ = game.press("t")
  for _ in 0..15 {
    if game.app.practice is none { _ = game.press("t") }
    events = game.session.active_events().filter(event => event is not :key(:char('q'), _))
    game.session.send_event(events[rng.below(events.size)])
    _ = game.press("")
  }

  if game.app.practice is not none { _ = game.press("?\r{escape}") }
}

test "whatever is tried in between, the real pages and today's draft are the same" (seed: Int) {
  set_time_limit(120s)
  var game = Game(seed), unpracticed = Game(seed), rng = random.new(seed)
  while not game.app.season.is_over() {
    draft = helpers.random_draft(edit rng, game.app.season.order(), game.app.season.allowance())
    game.trim(draft)
    unpracticed.trim(draft)
    if not game.app.season.days.is_empty() {
      _ = game.press("d")
      fool_around(edit game, edit rng)
      _ = game.press("\r")
    }

    expect game.app == unpracticed.app
    expect game.read_page("\r") == unpracticed.read_page("\r")
  }

  fool_around(edit game, edit rng)
  expect game.screen_after("") == unpracticed.screen_after("")
}
