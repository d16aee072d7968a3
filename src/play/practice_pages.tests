// Practices through the screen. The examples are in season 0, whose first order is 4 beans,
// 7 carrots, 3 stew and 4 pears.
import random
import ../catalog { Item }
import ../draft { Draft }
import ../explain
import ../helpers
import ../hint { Hint }
import ../season { Season }
import ./game { Game, after_blank_notes, delivery_of, finished_season, shows_all }
import ./keyboard { down, escape, home, right, up }

// The words in the catalog that are neither names nor quantities.
fn abbreviations(rows: [Text]) -> List<Text> {
  catalog = rows.join(" ").cut_text("abbreviations he knows").1 else panic("there's no catalog")
  catalog.cut_text("←").0
    .words()
    .map(word => Text(word.trim_prefix("▸")))
    .filter(word => { Item.from_name(word) is none and word.to_int() is none })
}

test "t and h do nothing on the real writing page" {
  var game = if each(true, false) { Game(0) } else { delivery_of(1) }
  before = game.screen_after("\rx")
  expect game.screen_after(each("t", "h")) == before and game.app.practice is none
}

test "practice opens with the real draft, and with that morning's pantry and storekeeper" {
  var game = delivery_of(1)
  expect shows_all(game.screen_after(""), ["You got   37 of 54 points", "t practice"])
  expect shows_all(game.screen_after("t"), [
    "Practice: day 1",
    "Points: 37 of 54",
    "4beanscars3stew4pears_",
    "21 of 34 characters",
    "In the pantry: 4 beans",
  ])

  expect abbreviations(game.rows_after("")).is_empty()
    and abbreviations(game.rows_after("k")).is_empty()
  expect shows_all(game.screen_after(""), ["Practice: day 1", "In the pantry: 4 beans"])
  expect game.screen_after(each("\r", escape)).contains("4beanscars3stew4pears_")
}

test "he learns nothing from a try" {
  var game = delivery_of(1)
  first = game.screen_after("t\r")
  expect shows_all(first, ["Practice: day 1", "became 2 cards", "cards    9 =", "carrots  7 ="])
  expect not first.contains("known abbreviation") and game.screen_after("\r\r") == first
}

test "a try shows its points beside the real ones, and goes back to the draft, cursor and undo" {
  var game = delivery_of(1)
  (opened, edited) = (game.screen_after("t"), game.runs_after("{down}n{right}"))
  expect game.screen_after("\r")
    .contains("37 of 54 points in this try, and 37 of 54 with your real")
  expect game.runs_after("\r") == edited
  expect shows_all(game.screen_after("{right}{right}x\r"), [
    "He packed 4 beans, 7 carrots",
    "54 of 54 points in this try, and 37 of 54 with your real note",
    "Points: 37 of 54",
  ])

  expect game.screen_after("\ruu{up}") == opened
}

test "[ and ] open the other days that were sent, each from its real draft" {
  var game = delivery_of(3)
  third = game.screen_after("t")
  expect third.contains("6cart3st3prbe_") and game.screen_after("]") == third
  expect shows_all(game.screen_after("x["), ["Practice: day 2", "3pears4peas4bns6pt_", "18 of 27"])
  expect abbreviations(game.rows_after("")) == ["cars"]
  expect shows_all(game.screen_after("{home}{right}{"x".repeat(9)}{down}{home}{right}x\r"), [
    "28 of 27", "Drop 1 more first",
  ])

  first = game.screen_after("[x")
  expect first.contains("Practice: day 1") and game.screen_after("[") == first
  expect game.screen_after("]]") == third
}

test "the help goes back to the practice draft, from any page of practice" {
  var game = delivery_of(1)
  draft = game.runs_after("tx")
  game.press(each("", "k", "\r"))
  expect shows_all(game.screen_after("?"), ["Practice: day 1", "How the storekeeper reads"])
  expect game.runs_after(each("\r", escape)) == draft
}

test "Escape goes back to the page where t was pressed" {
  var game = delivery_of(1)
  delivery = game.screen_after("")
  game.press("tx\r\r")
  expect game.screen_after(escape) == delivery
  expect shows_all(game.screen_after("\r"), ["Day 2 of", "Points: 37 of 54", "pantry: nothing"])
  expect abbreviations(game.rows_after("")) == ["cars"] and game.screen_after("").contains("2 cars")
}

test "a season that's over can be practiced, and the next one has no past days" {
  var game = after_blank_notes()
  last_page = game.screen_after("")
  expect last_page.contains("t practice")
  expect shows_all(game.screen_after("t"), ["Practice: day 10", "0 of 5 characters"])
  expect game.screen_after(escape) == last_page

  game.press("ny")
  expect game.screen_after("r\rt[").contains("Practice: day 1 ")
}

fn practice_note(game: Game) -> Text {
  practice = game.app.practice else panic("it's in practice")
  practice.editor.draft.note()
}

// The characters that are underlined on the screen.
fn marks(edit game: Game) -> Text {
  game.runs_after("")
    .flat_map(row => row.filter(run => run.style.underline))
    .map(run => run.text)
    .join("")
}

test "h changes the draft to the nearest note that works, and one u undoes that" {
  var game = delivery_of(1)
  opened = game.runs_after("t")
  expect game.screen_after("h").contains("Changed 2 characters, for the nearest note that works.")
  note = practice_note(game)
  expect ["7caros", "7carrs", "7carts"].any(line => note == "4beans{line}3stew4pears")
  expect marks(edit game) == "7{note[10..11]}"

  delivery = game.screen_after("\r")
  expect delivery.count("✓") == 4 and not delivery.contains("✗")
  expect delivery.contains("54 of 54 points in this try, and 37 of 54 with your real note")
  expect game.screen_after("\rh").contains("This note already works.")
  expect practice_note(game) == note and game.runs_after("u") == opened

  game.press("h")
  expect practice_note(game) == note
}

test "h drops the repeated words, and all but one of the spaces beside them" {
  var game = delivery_of(1)
  game.press("t{home}{right}{"x".repeat(9)}{down}n")
  expect practice_note(game) == "4 tins of beans7cars3stew4pears"
  expect game.screen_after("h").contains("Changed 9 characters")
  expect ["caros", "carrs", "carts"].any(name => practice_note(game) == "4 beans7{name}3stew4pears")
  expect marks(edit game).size == 9

  expect game.screen_after(escape).contains("You got   37 of 54 points  ")
  expect shows_all(game.screen_after("\r"), ["Day 2 of", "Points: 37 of 54", "pantry: nothing"])
  expect abbreviations(game.rows_after("")) == ["cars"]
}

test "the marks last until the next edit" {
  var game = delivery_of(1)
  game.press("th")
  marked = marks(edit game)
  game.press(each(down, "\r\r", "k\r", "?\r", "h", "r"))
  expect marks(edit game) == marked and marked.size == 2
  expect game.screen_after(each("x", "u")).contains("It fits.") and marks(edit game) == ""
}

test "of notes that are as near, h takes the shortest" {
  var game = delivery_of(3)
  expect shows_all(game.screen_after(""), ["4 beans became 3 beads", "You got   36 of 48"])
  expect shows_all(game.screen_after("th"), ["Changed 1 character,", "6cart3st3prb_"])
  expect game.screen_after("\r").contains("48 of 48 points in this try")
}

test "h takes the place of a refusal" {
  var game = delivery_of(1)
  expect game.screen_after("t{home}{"x".repeat(20)}{down}{home}{"x".repeat(10)}\r")
    .contains("Not sent!")
  expect game.screen_after("h").contains("nearest note that works")
  expect shows_all(game.screen_after("u"), ["Drop ", "more."])
}

test "a hint leaves today's draft, cursor and undo alone" {
  var game = delivery_of(3)
  (whole, trimmed) = (game.runs_after("\r{right}"), game.runs_after("x"))
  game.press("dth{escape}")
  expect game.runs_after("\r") == trimmed and game.runs_after("u") == whole
  expect shows_all(game.screen_after(""), ["Day 4 of 10", "Points: 124 of 153"])
}

test "if no note works, h says so and gives the next best" {
  var game = after_blank_notes()
  last_page = game.screen_after("")
  expect game.screen_after("th")
    .contains("No note works. Changed 5 characters, for the next best: 48 of 63 points.")
  note = practice_note(game)
  expect note.size == 5
  expect shows_all(game.screen_after("\r"), ["He packed 5 rice, 7 carrots, 4 peas  ", "48 of 63"])
  expect game.screen_after("\rh")
    .contains("No note works. Yours already scores 48 of 63, as much as the next best.")
  expect practice_note(game) == note and game.screen_after(escape) == last_page
}

// Edits the draft to keep just these characters of each line. A dot is one that's dropped.
fn keep_only(edit game: Game, lines: [Str]) {
  _ = game.change_to(helpers.dotted_draft(game.open_draft().order, lines.join("")))
}

test "h says whether a draft scores as much as the next best, or more" {
  var game = finished_season(10)
  expect game.screen_after("").contains("Points: 124 of 786")
  expect game.screen_after("th").contains("Changed 4 characters, for the next best: 63 of 78")
  expect game.open_draft().order.text
    == "7 bags of carrots and 5 bags of oats and 6 tins of corn and 8 tins of soup"
  expect game.screen_after("h")
    .contains("No note works. Yours already scores 63 of 78, as much as the next best.")

  (nothing, soup) = ("...................", "............u.")
  keep_only(edit game, [".......o..c....t...n..", nothing, nothing, soup])
  expect game.screen_after("h")
    .contains("No note works. Yours scores 78 of 78, more than the next best's 63.")
  expect practice_note(game) == "octnu" and marks(edit game) == ""
  expect game.screen_after("\r").contains("78 of 78 points in this try")

  game.press("\r")
  carrots = "...............t......"
  keep_only(edit game, [carrots, "..........o.t......", ".............n.....", soup])
  expect game.screen_after("h")
    .contains("No note works. Yours scores 64 of 78, more than the next best's 63.")
  expect practice_note(game) == "totnu"
  expect game.screen_after("\r").contains("He packed 8 stew, 5 oats, 6 corn, 8 soup")

  game.press("\r")
  keep_only(edit game, [carrots, nothing, nothing, soup])
  expect game.screen_after("\r").contains("32 of 78 points in this try")
  expect game.screen_after("\rh").contains("Changed 2 characters, for the next best: 63 of 78")
}

test "the next best may score every point, with food to spare" {
  var game = after_blank_notes()
  expect shows_all(game.screen_after("t[[[h"), [
    "Practice: day 7",
    "8 of 8 characters",
    "No note works. Changed 8 characters, for the next best: 66 of 66 points.",
  ])

  page = game.read_page("\r")
  expect page.contains("66 of 66 points in this try")
  expect page.ends_with("Left in the pantry: 1 pasta, 1 stew")
}

test "the longest words and every key fit in 80 by 24" {
  var game = after_blank_notes()
  screen = game.screen_after("t")
  expect screen.contains(
    "Enter try  u undo  h hint  [ ] day  k all he knows  ? help  Esc leave  q quit"
  )
  draft = Draft(Season(0).order())
  hint: Hint = each(
    :already_works,
    :works(draft),
    :next_best(draft, 108),
    :already_as_good(108),
    :already_better(108, 107),
  )
  expect explain.hint(hint, 79, 108).size <= 76
}

// Presses keys that practice listens for, other than q, and then leaves it.
fn fool_around(edit game: Game, edit rng: random.Rng) {
  game.press("t")
  for _ in 0..15 {
    if game.app.practice is none { game.press("t") }
    _ = game.press_any(rng.below(10_000), except_q: true)
  }

  if game.app.practice is not none { game.press("?\r{escape}") }
}

test "whatever is tried in between, the real pages and today's draft are the same" (seed: Int) {
  set_time_limit(120s)
  var game = Game(seed), unpracticed = Game(seed), rng = random.new(seed)
  while not game.app.season.is_over() {
    draft = helpers.sendable_draft(edit rng, game.app.season)
    _ = (game.change_to(draft), unpracticed.change_to(draft))
    if not game.app.season.days.is_empty() {
      game.press("d")
      fool_around(edit game, edit rng)
      game.press("\r")
    }

    expect game.app == unpracticed.app
    expect game.read_page("\r") == unpracticed.read_page("\r")
  }

  fool_around(edit game, edit rng)
  expect game.screen_after("") == unpracticed.screen_after("")
}
