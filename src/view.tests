// A Session runs the view with no terminal.

test "the screen shows the catalog and the keys" {
  var session = ui.Session.new((80, 24))
  screen = session.render((edit provider) => with ui.View = edit provider { show() }).text()
  expect screen.contains("beans   5") and screen.contains("quit")
}
