// The questions that come before a season is lost. It isn't saved, and can't be practiced once the
// next has begun.
part of view

fn ask(edit app: App, question: Question) {
  match question {
    :quit => quit_question(edit app)
    :next_season => next_season_question(edit app)
  }
}

fn quit_question(edit app: App) {
  // A narrower box would cover the ends of abbreviations, and leave what looks like shorter ones.
  width: ui.Length = if app.page is :knowledge { :fill } else { :fixed(50) }
  ui.dialog("quit", "Abandon this season?", width, () => {
    if ui.is_pressed(:char('y'), help: "quit") { ui.quit() }
    if ui.is_pressed(:char('n'), help: "keep playing") or ui.is_pressed(:escape) {
      app.close_question()
    }

    ui.key_help()
  })
}

fn next_season_question(edit app: App) {
  ui.dialog("next season", "Start the next season?", () => {
    key_hints([("y", "start it"), ("n or Esc", "go back")])
    if ui.is_pressed(:char('y')) { app.start_next_season() }
    if ui.is_pressed(:char('n')) or ui.is_pressed(:escape) { app.close_question() }

    // A dialog keeps out every other key but Ctrl-C and this one, which would suspend the game.
    _ = ui.is_pressed(:char('z'), mods: :ctrl)
  })
}
