// Saves characters through the screen. The examples are in season 0, whose first order is 4 beans,
// 7 carrots, 3 stew and 4 pears.
import random
import ./game { Game, morning_of, shows_all }
import ./keyboard { down, escape, right }

// Written out, so that a slip in the season's list would show.
const plain: List<Size> = [34, 21, 16, 13, 11, 9, 8, 7, 6, 5]

test "the figure for tomorrow follows the draft, and undo" {
  var game = Game(0)
  expect shows_all(game.screen_after(""), ["76 of 34 characters", " 21 tomorrow"])
  expect shows_all(game.keep(["4beans", "cars", "3stew", "4pears"]), ["21 of 34", " 27 tomorrow"])

  expect shows_all(game.screen_after("{down}{down}n"), ["4beans7cars3", " 27 tomorrow"])
  expect shows_all(game.screen_after("{right.repeat(3)}x"), ["4beans7carrs3", " 26 tomorrow"])
  expect shows_all(game.screen_after("uu"), ["4beanscars3", "21 of 34", " 27 tomorrow"])
}

test "characters that were carried over can all be used, but no more" {
  var game = morning_of(2)
  expect shows_all(game.cut_to(28), ["28 of 27", "Drop 1 more", " 16 tomorrow"])
  expect shows_all(game.screen_after("\r"), ["Day 2 of", "Not sent! Drop 1 more"])
  expect shows_all(game.cut_to(26), ["26 of 27", " 16 tomorrow"])
  expect shows_all(game.cut_to(27), ["27 of 27", " 16 tomorrow"])
  expect shows_all(game.screen_after("\r\r"), ["Day 3 of", "of 16 characters"])
}

test "characters that were carried over can be saved again" {
  var game = morning_of(2)
  expect game.keep(["3pears", "4peas", "4bns", "6pt"]).contains("18 of 27")
  expect game.screen_after("\r\r").contains("of 20 characters")
  expect game.keep(["6cart", "3st", "3pr", "be"]).contains("13 of 20")
  expect shows_all(game.screen_after("\r\r"), ["Day 4 of", "of 16 characters", "124 of 153"])
}

test "practice has the day's real allowance, and says what its own draft would have left" {
  var game = morning_of(4)
  expect shows_all(game.screen_after("dt"), ["Practice: day 3", "13 of 20", " 16 tomorrow"])
  expect shows_all(game.keep(["6carrots", "3st", "3pr", "4bns"]), ["18 of 20", " 14 tomorrow"])

  expect shows_all(game.screen_after("h"), ["already works", " 14 tomorrow"])
  expect game.screen_after("\r").contains("48 of 48 points in this try")
}

test "h and tries keep to the day's real allowance, and change no other day's" {
  var game = morning_of(4)
  game.press("dt")
  _ = game.keep(["6carrots", "3stew", "3pears", "4beans"])
  expect shows_all(game.screen_after("\r"), ["25 of 20", "Not sent!", " 13 tomorrow"])
  expect shows_all(game.screen_after("h"), ["Changed 5 characters", "that works", "20 of 20"])
  expect game.screen_after("\r").count("✓") == 4

  expect shows_all(game.screen_after("\r["), ["Practice: day 2", "18 of 27"])
  _ = game.keep(["3pears", "4peas", "4beans", "6pasta"])
  expect game.screen_after("\r").count("✓") == 4
  expect game.screen_after("\r]").contains("13 of 20")

  game.press(escape)
  expect shows_all(game.screen_after("\r"), ["Day 4 of", "of 16 characters"])
}

test "the figure for tomorrow stays in view with h's words, and follows h's changes" {
  var game = morning_of(2)
  game.press("dt")
  expect game.cut_to(76).contains(" 21 tomorrow")
  expect shows_all(game.screen_after("h"), ["Changed", "32 of 34", "pears__┃", " 22 tomorrow"])
  expect game.screen_after("").count("Battery") == 1
  expect game.screen_after("u").count("Battery ██████████  21 tomorrow") == 1
}

test "full notes get the plain allowances, and nothing carries into the next season" {
  var game = Game(0)
  for allowance in plain[..9] {
    expect game.cut_to(allowance).contains("{allowance} of {allowance} characters")
    game.press("\r\r")
  }

  for size in [6, 5, 0] {
    screen = game.cut_to(size)
    expect shows_all(screen, ["{size} of 5 characters", "the last note"])
    expect not screen.contains("tomorrow")
  }

  expect game.screen_after("\r\r").contains("The season is over")
  expect shows_all(game.screen_after("ny"), ["Day 1 of", "of 34 characters", " 21 tomorrow"])
}

test "after an empty note, the figure for tomorrow is still below today's allowance" {
  var game = Game(0)
  expect shows_all(game.cut_to(0), ["0 of 34", " 33 tomorrow"])
  expect game.screen_after("\r\r").contains("of 33 characters")
}

test "a late day with just its plain allowance can pass nothing on" {
  var game = Game(0)
  game.play_cuts(plain[..5])
  expect shows_all(game.cut_to(0), ["Day 6 of", " 0 of 9 characters", " 8 tomorrow"])
  expect shows_all(game.screen_after("\r\r"), ["Day 7 of", " of 8 characters"])
}

// Reads the number just before these words on the screen.
fn number_before(screen: Str, words: Str) -> Int {
  screen.cut_text(words).0.words().last()?.to_int() else panic("no number is before {words}")
}

test "the figure for tomorrow comes true after any note, and practice shows it too" (seed: Int) {
  set_time_limit(120s)
  var game = Game(seed), rng = random.new(seed), allowance = 34
  for plain_tomorrow in plain[1..] {
    expect number_before(game.screen_after(""), " tomorrow") == plain_tomorrow

    size = rng.between(0, allowance)
    tomorrow = number_before(game.cut_to(size), " tomorrow")
    expect tomorrow == min(plain_tomorrow + (allowance - size) / 2, allowance - 1)
    expect number_before(game.screen_after("\r\r"), " characters") == tomorrow

    practice = game.screen_after("dt")
    expect practice.contains(" {size} of {allowance} characters")
    expect number_before(practice, " tomorrow") == tomorrow
    game.press(escape)
    game.press("\r")
    allowance = tomorrow
  }
}
