// "Not sent!" belongs to the draft that was refused, real or in practice.
import ./game { delivery_of, screen_on_day_one, shows_all }
import ./keyboard { escape, left, right }

test "a note that's too long isn't sent" {
  screen = screen_on_day_one("\r")
  expect screen.contains("Not sent! Drop 42 more first.") and screen.contains("Day 1 of 10")
}

test "a real refusal lasts until an editing key, and doesn't show in practice" {
  var game = delivery_of(1)
  refused = game.screen_after("\r\r")
  expect shows_all(refused, ["Day 2 of 10", "Not sent! Drop 47 more first."])
  for keys in ["k\r", "?\r", "d\r"] { expect game.screen_after(keys) == refused }

  expect game.screen_after("dt").contains("It fits. Enter tries it, for practice.")
  game.press(escape)
  expect game.screen_after("\r") == refused

  moved = game.screen_after(right)
  expect moved.contains("Drop 47 more.") and not moved.contains("Not sent!")
}

test "a refusal in practice lasts until an editing key, and doesn't show on the real page" {
  var game = delivery_of(1)
  game.press("t")
  _ = game.cut_to(76)
  refused = game.screen_after("\r")
  expect shows_all(refused, ["Practice: day 1", "Not sent! Drop 42 more first."])
  for keys in ["k\r", "?\r", "[", "]"] { expect game.screen_after(keys) == refused }

  moved = game.screen_after(left)
  expect moved.contains("Drop 42 more.") and not moved.contains("Not sent!")

  expect game.screen_after("\r") == refused
  game.press(escape)
  real = game.screen_after("\r")
  expect shows_all(real, ["Day 2 of 10", "Drop 47 more."]) and not real.contains("Not sent!")
}
