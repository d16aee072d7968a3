// A Session runs the view with no terminal.

const down = "\x1b[B"
const right = "\x1b[C"

// Season 0 begins with 4 beans, 7 carrots, 3 stew and 4 pears.
fn screen_after(keys: Str) -> Text {
  var app = App(0), session = ui.Session.new((80, 24))
  session.send_keys(keys)
  session.render((edit provider) => with ui.View = edit provider { show(edit app) }).text()
}

test "the whole writing page fits in 80 by 24" {
  screen = screen_after("")
  for part in ["Day 1 of 10", "4·tins·of·beans·and·", "76 of 34", "straw   7", "spaces", "quit"] {
    expect screen.contains(part)
  }
}

test "keys trim the note" {
  expect screen_after("r").contains("4·beans·7·carrots·3·stew·4·pears__┃")
  expect screen_after("rs{right}  {down}n{down}w").contains("4bnscarrots34pears_")
  expect screen_after("rsu").contains("32 of 34")
}

test "the catalog marks what the current name could mean" {
  screen = screen_after("{right}{right}{right}x")
  expect screen.contains("▸beads") and screen.contains("▸beans") and screen.count("▸") == 2
}

test "a note that's too long isn't sent" {
  screen = screen_after("\r")
  expect screen.contains("Not sent! Drop 42 more first.") and screen.contains("Day 1 of 10")
}

test "a note that fits is sent, and the catalog shows what he learned" {
  screen = screen_after("r{right}xx\r")
  expect screen.contains("Day 2 of 10") and screen.contains("beans   4 bns")
}
