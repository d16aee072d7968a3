import ./play/game { Game, screen_on_day_one }
import ./play/keyboard { down, home, right }

test "the whole writing page fits in 80 by 24" {
  screen = screen_on_day_one("")
  for part in ["Day 1 of 10", "4·tins·of·beans·and·", "76 of 34", "straw   7", "spaces", "quit"] {
    expect screen.contains(part)
  }

  expect screen.contains("k all he knows")
}

test "an entry is never cut short, however little room there is" {
  known: List<Text> = ["c", "crt", "carrot"]
  expect whole_entries(known, " ", 12) == "c crt carrot"
  expect whole_entries(known, " ", each(8..12)) == "c crt +1"
  expect whole_entries(known, " ", each(4..8)) == "c +2"
  expect whole_entries(known, " ", 3) == "+3" and whole_entries([], " ", 0) == ""
}

test "the page of all that he knows wraps a long list" {
  var game = Game(0)
  _ = game.resized(24, 60)
  game.play_carelessly(plain_allowances.size - 1)
  words = game.screen_after("k").replace("│", " ").words().map(word => Text(word))
  lists = Item.all.map(item => game.app.season.storekeeper.abbreviations_for(item))
  expect lists.any(known => known.join(" ").size > 10)
  expect lists.all(known => known.all(abbreviation => words.has(abbreviation)))
}

test "keys trim the note" {
  expect screen_on_day_one("r").contains("4·beans·7·carrots·3·stew·4·pears__┃")
  expect screen_on_day_one("rs{right}  {down}n{down}w").contains("4bnscarrots34pears_")
  expect screen_on_day_one("rsu").contains("32 of 34")
}

test "the catalog marks what the current name could mean" {
  screen = screen_on_day_one("{right}{right}{right}x")
  expect screen.contains("▸beads") and screen.contains("▸beans") and screen.count("▸") == 2
}

test "letters that spell a name in full can't mean a longer one" {
  screen = screen_on_day_one("{down}{down}{down}{right}{right}{right}x")
  expect screen.contains("▸peas") and not screen.contains("▸pears")
}

test "however a name is trimmed, the marks are on just the items that he'd consider" {
  name = each(Item.all.filter(item => item.is_food())).name
  choice = each(0..1 << name.size)
  var letters = ""
  for at, letter in name.bytes {
    if (choice >> at) & 1 == 1 { letters.push(letter) }
  }

  var session = ui.Session.new((80, 24))
  screen = session.render((edit provider) => with ui.View = edit provider {
    catalog_panel(Storekeeper.new(), letters)
  })

  guesses = Storekeeper.new().read(letters)
  for item in Item.all {
    expect screen.text().contains("▸{item.name}") == guesses.any(guess => {
      guess.parcel?.item == item or guess.scores.any(score => score.item == item)
    })
  }
}

test "a note that's too long isn't sent" {
  screen = screen_on_day_one("\r")
  expect screen.contains("Not sent! Drop 42 more first.") and screen.contains("Day 1 of 10")
}

test "a note that fits is sent, and the catalog shows what he learned" {
  screen = screen_on_day_one("r{right}xx\r\r")
  expect screen.contains("Day 2 of 10") and screen.contains("beans   4 bns")
}

test "the delivery shows what he understood, why, and what the guests ate" {
  screen = screen_on_day_one("r{down}{right}{right}x{right}xx{down}{down}n\r")
  for part in [
    "You sent  4·beans·7·cars·3·stew··pears",
    "He packed 4 beans, 7 cards, 3 stew, 3 pears",
    "✓ 4 beans",
    "✗ 7 carrots became 7 cards",
    `For "cars", cards beat carrots on points.`,
    "✗ 4 pears became 3 pears",
    "It had no number",
    "◐◐◐◐○○○   Of the birders, 4 made do with beans, 3 went hungry.",
    "A game of rummy",
  ] {
    expect screen.contains(part)
  }
}

test "d goes back to the last delivery, and the draft is kept" {
  expect screen_on_day_one("d").contains("The order")
  expect screen_on_day_one("r\r\rrd").contains("The mule is back")
  expect screen_on_day_one("r\r\rrd\r") == screen_on_day_one("r\r\rr")
}

test "the help fits in 80 by 24, and the draft is kept while it's read" {
  screen = screen_on_day_one("r?")
  expect screen.contains("You keep a mountain hut") and screen.count("╯") == 2
  expect screen.contains("Half of your spare characters") and screen.contains("than the last.")
  expect screen.contains("practice past days") and screen.contains("and Escape leaves.")
  expect screen_on_day_one("r?\r") == screen_on_day_one("r")
}

test "any keys work, on any day and any screen" (days: u8, choices: List<u8>, size: (u8, u8)) {
  set_time_limit(120s)
  var game = Game(0)
  game.play_carelessly(Int(days) % (plain_allowances.size + 1))
  _ = game.resized(size.0, size.1)
  for choice in choices {
    if game.session.has_quit() { break }
    _ = game.press_any(choice)
    expect (game.app.editor is none) == game.app.season.is_over()
  }
}

test "a parcel that nobody ordered is explained" {
  expect screen_on_day_one("r{home}{right}{right}xs\r")
    .contains(`a word of their own: "t" (4 beets)`)
}

test "a delivery opens with that day's points, even if it was scrolled before" {
  var game = Game(0)
  _ = game.resized(80, 12)
  game.play_carelessly(2)
  (opening, day) = (game.screen_after("d"), game.app.season.days[1])
  expect opening.contains("You got   {day.points()} of {day.most_points()} points")
  expect game.screen_after(down.repeat(3)) != opening
  expect game.screen_after("\rd") == opening
}

test "a delivery that's too long for the screen scrolls" {
  var game = Game(0)
  _ = game.resized(80, 12)
  expect not game.screen_after("r\r").contains("Left in the pantry")
  expect game.screen_after(down.repeat(10)).contains("Left in the pantry")
}
