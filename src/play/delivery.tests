// Reads the delivery page as a player would, after random notes and then after chosen ones.
import random
import ../draft { Draft }
import ../helpers
import ../review
import ../season { Day, Season }
import ../season_zero { beans, carrots, first_draft, pears, stew }
import ../storekeeper { Guess, Parcel, Storekeeper }
import ../wording { Facts }
import ../words/goods
import ../words/reasons
import ../words/story
import ./game { Game, delivery_of, screen_on_day_one, shows_all, single_spaced }
import ./keyboard { down, escape, home, right }

fn label(parcel: Parcel) -> Text { "{parcel.quantity} {parcel.item.name}" }

// Returns each ✓ or ✗ on the page, with the words that follow it.
fn entries(page: Str) -> List<Text> {
  (delivery, _) = page.cut_text(" Supper:")
  marked = delivery.replace(" ✓", "\n✓").replace(" ✗", "\n✗")
  marked.lines()[1..].map(entry => Text(entry))
}

// Some words from each kind of reason.
const line_reasons: List<Text> = [
  "You dropped every letter of",
  "ran together with",
  "in full, so he had no doubt",
  "on points",
  "it was a tie",
  "never guesses at an item twice",
  "It had no number",
  "went to",
  "one from an earlier line",
]

// Some words from each thing that may be added about a parcel. Random letters seldom spell a name,
// so that has a test of its own.
const parcel_reasons: List<Text> = [
  "the only item that he weighed",
  "Ties go by the alphabet",
  "He had no number for",
  "He used the",
]

const extra_reason = "leftover letters made a word"

// Compares the page with the order and the parcels alone, so it doesn't trust the review.
fn expect_differences_explained(page: Str, draft: Draft, packed: [Parcel]) {
  (shown, lines) = (entries(page), draft.order.lines)
  for at, line in lines {
    ordered = Parcel { item: line.party.dish, quantity: line.party.size }
    if shown[at] == "✓ {label(ordered)}" {
      expect packed.has(ordered)
    } else {
      expect shown[at].starts_with("✗ {label(ordered)} became ")
      expect not shown[at].contains("became {label(ordered)}")
      first_sentence = shown[at].cut('.').0
      expect line_reasons.count(reason => first_sentence.contains(reason)) == 1
    }
  }

  for entry in shown[lines.size..] { expect entry.contains(extra_reason) }

  // What a failed line asked for doesn't count as a report of what came.
  reports = shown.map(entry => Text(entry.cut_text(" became ").1 else entry))
  for parcel in packed {
    expect reports.sum(report => report.count(label(parcel)))
      >= packed.count(other => other == parcel)
  }
}

// What was sent, what was packed and the day's points.
fn summary(draft: Draft, guesses: [Guess], day: Day) -> Text {
  packed = storekeeper.parcels(guesses).map(parcel => label(parcel))
  single_spaced(
    "The mule is back You sent {draft.note().replace(" ", "·")} "
      + "He packed {if packed.is_empty() { "nothing" } else { packed.join(", ") }} "
      + "You got {day.points()} of {day.most_points()} points"
  )
}

// The page has the whole of this note's review, with each reason under its own line.
fn expect_whole_review(page: Str, draft: Draft, guesses: [Guess], day: Day) {
  shown = entries(page)
  expect page.starts_with("{summary(draft, guesses, day)} {shown[0]}")

  found = review.review(draft, guesses)
  expect shown.size == found.outcomes.size + found.extras.size
  for at, outcome in found.outcomes {
    expect shown[at].starts_with("✓") == (outcome.cause is none)
    if outcome.cause is not none {
      why = single_spaced(reasons.for_line(outcome).join(" "))
      expect shown[at].ends_with(" became {goods.packed(outcome.guesses)} {why}")
    }
  }

  expect shown[found.outcomes.size..] == found.extras.map(extra => {
    single_spaced("✗ {reasons.leftovers_heading(extra)} {reasons.for_leftovers(extra).join(" ")}")
  })
}

// Each parcel under a cross is explained in both parts. `reader` hasn't yet read the note.
fn expect_parcels_explained(page: Str, reader: Storekeeper, draft: Draft, day: Day) {
  (shown, outcomes) = (entries(page), day.review.outcomes)
  for at, line in draft.order.lines {
    facts = Facts { reader, draft, line, guesses: day.guesses }
    for sentence in outcomes[at].guesses.flat_map(word => facts.owed(word)) {
      expect shown[at].contains(sentence)
    }
  }

  extras = day.guesses.filter(word => {
    word.parcel is not none and not outcomes.any(outcome => outcome.guesses.has(word))
  })

  for at, word in extras {
    expect shown[outcomes.size + at].cut_text("). ").1
      == wording.owed_for_extra(reader, draft, word).join(" ")
  }
}

// Each party has a mark for each of its guests, and then the words for what they ate.
fn expect_supper(page: Str, draft: Draft, season: Season) {
  for line in draft.order.lines {
    plates = season.days[season.days.size - 1].plates.filter(plate => plate.party == line.party)
    marks = plates.map(plate => {
      if plate.food == line.party.dish { "●" } else if plate.food is none { "○" } else { "◐" }
    })

    expect page.contains(" {marks.join("")} {story.supper(line.party, plates)}")
  }

  expect page.ends_with("Left in the pantry: {goods.stores(season.hut.pantry)}")
}

// Plays a season of random notes, checks each day's page, and returns the pages.
fn checked_pages(seed: Int) -> List<Text> {
  var game = Game(seed), rng = random.new(seed)
  var stranger = Storekeeper.new(), pages = List<Text>()
  while not game.app.season.is_over() {
    draft = helpers.sendable_draft(edit rng, game.app.season)
    game.send(draft)
    (opening, page) = (game.rows_after(""), game.read_page(""))
    day = game.app.season.days[pages.size]
    guesses = stranger.read(draft.note())
    expect_parcels_explained(page, stranger, draft, day)
    stranger.remember(guesses)
    expect_differences_explained(page, draft, storekeeper.parcels(guesses))
    expect opening.join(" ").starts_with(summary(draft, guesses, day))
    expect_whole_review(page, draft, guesses, day)
    expect_supper(page, draft, game.app.season)
    pages.push(page)
  }

  pages
}

test "whatever is sent, the delivery gives a reason for every difference" (seed: Int) {
  set_time_limit(120s)
  expect checked_pages(seed).size == 10
}

test "the random notes bring every kind of reason to the page" {
  set_time_limit(120s)
  pages = List.filled_by(12, seed => checked_pages(seed).join("\n")).join("\n")
  for reason in line_reasons { expect pages.contains(reason) }

  expect pages.contains(extra_reason) and pages.contains("✓")
  for reason in parcel_reasons { expect pages.contains(reason) }
}

fn first_entries(lines: [Str]) -> List<Text> {
  var game = Game(0)
  game.send(first_draft(lines))
  entries(game.read_page(""))
}

test "a wrong item that had no number is said to come in its usual quantity" {
  expect first_entries([beans, "..........car...s.....", stew, pears])[1]
    == `✗ 7 carrots became 2 cards For "cars", cards beat carrots on points. `
      + "cards 9 = 9 for spelling carrots 7 = 7 for spelling "
      + `He had no number for "cars", and 2 is the usual quantity of cards.`
}

test "a wrong item that took another line's number says whose it was" {
  expect first_entries([beans, "7.....................", "..........st.......", pears])[2]
    == `✗ 3 stew became 7 straw For "st", straw beat stew on points. `
      + "straw 10 = 7 for spelling + 3 for the quantity stew 8 = 8 for spelling "
      + `He used the carrots' number, 7, for "st".`
}

test "letters that ran together show how he chose" {
  shown = first_entries([beans, carrots, "3.........s........", "..........p...."])
  why = `ran together with the letters beside it. He saw "sp" (3 soap). `
    + `For "sp", soap beat soup on points. `
    + "soap 11 = 8 for spelling + 3 for the quantity soup 8 = 8 for spelling"
  expect shown[2] == "✗ 3 stew became 3 soap Your \"s\" {why}"
  expect shown[3]
    == "✗ 4 pears became 3 soap Your \"p\" {why} He used the stew's number, 3, for \"sp\"."
}

test "leftover letters show how he chose, and whose number they took" {
  shown = first_entries([beans, carrots, "3.t.......stew.....", pears])
  expect shown[2]
    == `✗ 3 stew became 4 stew The 3 went to "t" (3 beets), so he packed the usual quantity of stew.`
  expect shown[4]
    == `✗ Some leftover letters made a word of their own: "t" (3 beets). `
      + `For "t" it was a tie, and beets comes before boots in his catalog. Ties go by the alphabet. `
      + "beets 5 = 4 for spelling + 1 for the quantity boots 5 = 4 for spelling + 1 for the quantity "
      + `He used the stew's number, 3, for "t".`
}

test "letters that ran together, or were left over, may be a name in full" {
  expect first_entries([beans, "7......o...ar...s.....", stew, pears])[1]
    == `✗ 7 carrots became 7 oars Your "ars" ran together with the letters beside it. `
      + `He saw "oars" (7 oars). "oars" is a name in full, so he had no doubt.`
  expect first_entries([beans, carrots, ".......o...........", "...ars....pears"])[4]
    == `✗ Some leftover letters made a word of their own: "oars" (2 oars). `
      + `"oars" is a name in full, so he had no doubt. `
      + `He had no number for "oars", and 2 is the usual quantity of oars.`
}

test "a long delivery opens with the note, the parcels and the points, and scrolls to the rest" {
  var game = Game(0)
  _ = game.change_to(first_draft([
    "..........be..s.....",
    "..........car...s.....",
    "..........s........",
    "..........p....",
  ]))

  expect game.rows_after("\r")[1..4]
    == ["You sent bescarssp", "He packed 3 beads, 2 cards, 3 soap", "You got 12 of 54 points"]
  page = game.read_page("")
  expect page.contains(`He had no number for "bes", and 3 is the usual quantity of beads.`)
  expect page.contains(`He had no number for "cars", and 2 is the usual quantity of cards.`)
  expect page.contains(`He had no number for "sp", and 3 is the usual quantity of soap.`)
}

test "the delivery shows what he understood, why, and what the guests ate" {
  screen = screen_on_day_one("r{down}{right}{right}x{right}xx{down}{down}n\r")
  for part in [
    "You sent  4·beans·7·cars·3·stew··pears",
    "He packed 4 beans, 7 cards, 3 stew, 3 pears",
    "✓ 4 beans",
    "✗ 7 carrots became 7 cards",
    `For "cars", cards beat carrots on points.`,
    "✗ 4 pears became 3 pears",
    "It had no number",
    "◐◐◐◐○○○   Of the birders, 4 made do with beans, 3 went hungry.",
    "A game of rummy",
  ] {
    expect screen.contains(part)
  }
}

test "a parcel that nobody ordered is explained" {
  expect screen_on_day_one("r{home}{right}{right}xs\r")
    .contains(`a word of their own: "t" (4 beets)`)
}

test "a delivery opens with that day's points, even if it was scrolled before" {
  var game = Game(0)
  _ = game.resized(80, 12)
  game.play_carelessly(2)
  (opening, day) = (game.screen_after("d"), game.app.season.days[1])
  expect opening.contains("You got   {day.points()} of {day.most_points()} points")
  expect game.screen_after(down.repeat(3)) != opening
  expect game.screen_after("\rd") == opening
}

test "a delivery that's too long for the screen scrolls" {
  var game = Game(0)
  _ = game.resized(80, 12)
  expect not game.screen_after("r\r").contains("Left in the pantry")
  expect game.screen_after(down.repeat(10)).contains("Left in the pantry")
}

test "a real delivery ignores the draft's keys, and the help goes on from it to the next day" {
  var game = delivery_of(1)
  game.expect_ignores([escape, "k", "h", "[", "x"])
  expect shows_all(game.screen_after("?"), ["How to play", "Enter play"])
  expect shows_all(game.screen_after("\r"), ["Day 2 of 10", "The order", "74 of 27 characters"])
}

test "README.md's example brings the delivery that it shows" {
  var game = Game(0)
  expect game.screen_after("rs{down}n{right.repeat(3)}xxx").contains("21 of 34")
  expect game.rows_after("\r")[1..12] == [
    "You sent 4beanscars3stew4pears",
    "He packed 4 beans, 2 cards, 3 stew, 4 pears",
    "You got 37 of 54 points",
    "✓ 4 beans",
    "✗ 7 carrots became 2 cards",
    `For "cars", cards beat carrots on points.`,
    "cards 9 = 9 for spelling",
    "carrots 7 = 7 for spelling",
    `He had no number for "cars", and 2 is the usual quantity of cards.`,
    "✓ 3 stew",
    "✓ 4 pears",
  ]

  expect game.screen_after("th").contains("4beans7carrs3stew4pears_")
}
