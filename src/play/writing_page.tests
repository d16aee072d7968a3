// The real writing page, and the help that it leads to.
import ./game { screen_on_day_one }
import ./keyboard { down, right }

test "the whole writing page fits in 80 by 24" {
  screen = screen_on_day_one("")
  for part in ["Day 1 of 10", "4·tins·of·beans·and·", "76 of 34", "straw   7", "spaces", "quit"] {
    expect screen.contains(part)
  }

  expect screen.contains("k all he knows")
}

test "the catalog marks what the current name could mean" {
  screen = screen_on_day_one("{right}{right}{right}x")
  expect screen.contains("▸beads") and screen.contains("▸beans") and screen.count("▸") == 2
}

test "the catalog doesn't mark a longer name for letters that spell one in full" {
  screen = screen_on_day_one("{down}{down}{down}{right}{right}{right}x")
  expect screen.contains("▸peas") and not screen.contains("▸pears")
}

test "a note that fits is sent, and the catalog shows what he learned" {
  screen = screen_on_day_one("r{right}xx\r\r")
  expect screen.contains("Day 2 of 10") and screen.contains("beans   4 bns")
}

test "d goes back to the last delivery, and the draft is kept" {
  expect screen_on_day_one("d").contains("The order")
  expect screen_on_day_one("r\r\rrd").contains("The mule is back")
  expect screen_on_day_one("r\r\rrd\r") == screen_on_day_one("r\r\rr")
}

test "the help fits in 80 by 24, and the draft is kept while it's read" {
  screen = screen_on_day_one("r?")
  expect screen.contains("You keep a mountain hut") and screen.count("╯") == 2
  expect screen.contains("Half of your spare characters") and screen.contains("than the last.")
  expect screen.contains("practice past days") and screen.contains("and Escape leaves.")
  expect screen_on_day_one("r?\r") == screen_on_day_one("r")
}
