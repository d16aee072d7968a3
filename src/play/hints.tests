// What h says, changes and marks on the practice draft.
import ../draft { Draft }
import ../helpers
import ../hint { Advice, Hint }
import ../season { Season }
import ../words/hint_words
import ./game { Game, abbreviations, after_blank_notes, delivery_of, finished_season, shows_all }
import ./keyboard { down, escape, home, right }

// The characters that are underlined on the screen.
fn marks(edit game: Game) -> Text {
  game.runs_after("")
    .flat_map(row => row.filter(run => run.style.underline))
    .map(run => run.text)
    .join("")
}

test "h changes the draft to the nearest note that works, and one u undoes that" {
  var game = delivery_of(1)
  opened = game.runs_after("t")
  expect game.screen_after("h").contains("Changed 2 characters, for the nearest note that works.")
  note = game.open_draft().note()
  expect ["7caros", "7carrs", "7carts"].any(line => note == "4beans{line}3stew4pears")
  expect marks(edit game) == "7{note[10..11]}"

  delivery = game.screen_after("\r")
  expect delivery.count("✓") == 4 and not delivery.contains("✗")
  expect delivery.contains("54 of 54 points in this try, and 37 of 54 with your real note")
  expect game.screen_after("\rh").contains("This note already works.")
  expect game.open_draft().note() == note and game.runs_after("u") == opened

  game.press("h")
  expect game.open_draft().note() == note
}

test "h drops the repeated words, and all but one of the spaces beside them" {
  var game = delivery_of(1)
  game.press("t{home}{right}{"x".repeat(9)}{down}n")
  expect game.open_draft().note() == "4 tins of beans7cars3stew4pears"
  expect game.screen_after("h").contains("Changed 9 characters")
  expect ["caros", "carrs", "carts"].any(
    name => game.open_draft().note() == "4 beans7{name}3stew4pears"
  )
  expect marks(edit game).size == 9

  expect game.screen_after(escape).contains("You got   37 of 54 points  ")
  expect shows_all(game.screen_after("\r"), ["Day 2 of", "Points: 37 of 54", "pantry: nothing"])
  expect abbreviations(game.rows_after("")) == ["cars"]
}

test "h's marks last until the next edit" {
  var game = delivery_of(1)
  game.press("th")
  marked = marks(edit game)
  game.press(each(down, "\r\r", "k\r", "?\r", "h", "r"))
  expect marks(edit game) == marked and marked.size == 2
  expect game.screen_after(each("x", "u")).contains("It fits.") and marks(edit game) == ""
}

test "of notes that are as near, h takes the shortest" {
  var game = delivery_of(3)
  expect shows_all(game.screen_after(""), ["4 beans became 3 beads", "You got   36 of 48"])
  expect shows_all(game.screen_after("th"), ["Changed 1 character,", "6cart3st3prb_"])
  expect game.screen_after("\r").contains("48 of 48 points in this try")
}

test "h takes the place of a refusal" {
  var game = delivery_of(1)
  expect game.screen_after("t{home}{"x".repeat(20)}{down}{home}{"x".repeat(10)}\r")
    .contains("Not sent!")
  expect game.screen_after("h").contains("nearest note that works")
  expect shows_all(game.screen_after("u"), ["Drop ", "more."])
}

test "h leaves today's draft, cursor and undo alone" {
  var game = delivery_of(3)
  (whole, trimmed) = (game.runs_after("\r{right}"), game.runs_after("x"))
  game.press("dth{escape}")
  expect game.runs_after("\r") == trimmed and game.runs_after("u") == whole
  expect shows_all(game.screen_after(""), ["Day 4 of 10", "Points: 124 of 153"])
}

test "if no note works, h says so and gives the next best" {
  var game = after_blank_notes()
  last_page = game.screen_after("")
  expect game.screen_after("th")
    .contains("No note works. Changed 5 characters, for the next best: 48 of 63 points.")
  note = game.open_draft().note()
  expect note.size == 5
  expect shows_all(game.screen_after("\r"), ["He packed 5 rice, 7 carrots, 4 peas  ", "48 of 63"])
  expect game.screen_after("\rh")
    .contains("No note works. Yours already scores 48 of 63, as much as the next best.")
  expect game.open_draft().note() == note and game.screen_after(escape) == last_page
}

// Edits the draft to keep just these characters of each line. A dot is one that's dropped.
fn keep_only(edit game: Game, lines: [Str]) {
  _ = game.change_to(helpers.dotted_draft(game.open_draft().order, lines.join("")))
}

test "h says whether a draft scores as much as the next best, or more" {
  var game = finished_season(10)
  expect game.screen_after("").contains("Points: 124 of 786")
  expect game.screen_after("th").contains("Changed 4 characters, for the next best: 63 of 78")
  expect game.open_draft().order.text
    == "7 bags of carrots and 5 bags of oats and 6 tins of corn and 8 tins of soup"
  expect game.screen_after("h")
    .contains("No note works. Yours already scores 63 of 78, as much as the next best.")

  (nothing, soup) = ("...................", "............u.")
  keep_only(edit game, [".......o..c....t...n..", nothing, nothing, soup])
  expect game.screen_after("h")
    .contains("No note works. Yours scores 78 of 78, more than the next best's 63.")
  expect game.open_draft().note() == "octnu" and marks(edit game) == ""
  expect game.screen_after("\r").contains("78 of 78 points in this try")

  game.press("\r")
  carrots = "...............t......"
  keep_only(edit game, [carrots, "..........o.t......", ".............n.....", soup])
  expect game.screen_after("h")
    .contains("No note works. Yours scores 64 of 78, more than the next best's 63.")
  expect game.open_draft().note() == "totnu"
  expect game.screen_after("\r").contains("He packed 8 stew, 5 oats, 6 corn, 8 soup")

  game.press("\r")
  keep_only(edit game, [carrots, nothing, nothing, soup])
  expect game.screen_after("\r").contains("32 of 78 points in this try")
  expect game.screen_after("\rh").contains("Changed 2 characters, for the next best: 63 of 78")
}

test "h's next best may score every point, with food to spare" {
  var game = after_blank_notes()
  expect shows_all(game.screen_after("t[[[h"), [
    "Practice: day 7",
    "8 of 8 characters",
    "No note works. Changed 8 characters, for the next best: 66 of 66 points.",
  ])

  page = game.read_page("\r")
  expect page.contains("66 of 66 points in this try")
  expect page.ends_with("Left in the pantry: 1 pasta, 1 stew")
}

test "the longest of h's words fit in one row at 80 by 24" {
  draft = Draft(Season(0).order())
  hint: Hint = each(
    :already_works,
    :works(draft),
    :next_best(draft, 108),
    :already_as_good(108),
    :already_better(108, 107),
  )
  expect hint_words.for_advice(Advice { hint, changes: List.filled_by(79, at => at) }, 108).size
    <= 76
}
