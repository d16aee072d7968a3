// What the keys do on each page, and the last row of the screen, which lists them.
part of view

const editing_keys: List<(Key, Mods, Command)> = [
  (:left, :plain, :left),
  (:right, :plain, :right),
  (:up, :plain, :up),
  (:down, :plain, :down),
  (:home, :plain, :home),
  (:end, :plain, :end),
  (:tab, :plain, :next_word),
  (:char(' '), :plain, :toggle_character),
  (:char('x'), :plain, :toggle_character),
  (:delete, :plain, :toggle_character),
  (:backspace, :plain, :drop_previous),
  (:char('h'), :ctrl, :drop_previous),  // Some terminals send this for Backspace.
  (:char('w'), :plain, :toggle_word),
  (:char('n'), :plain, :toggle_number),
  (:char('r'), :plain, :drop_repeated_words),
  (:char('s'), :plain, :drop_spaces),
  (:char('u'), :plain, :undo),
]

fn key_row(page: Page, is_practice: Bool) -> List<(Str, Str)> {
  undo = ("u", "undo")
  knowledge = ("k", "all he knows")
  scroll = ("↑↓", "scroll")
  quit = ("q", "quit")
  match page {
    :help if not is_practice => [("Enter", "play"), scroll, quit]
    :help | :knowledge | :tried(_) => [("Enter", "back to the draft"), scroll, quit]
    :writing if is_practice => [
      ("Enter", "try"),
      undo,
      ("h", "hint"),
      ("[ ]", "day"),
      knowledge,
      ("?", "help"),
      ("Esc", "leave"),
      quit,
    ]
    :writing => [
      ("Enter", "send"),
      undo,
      ("d", "last delivery"),
      knowledge,
      ("?", "how he reads"),
      quit,
    ]
    :delivery => [("Enter", "go on"), ("t", "practice"), scroll, quit]
    :ending => [("n", "next season"), ("d", "last delivery"), ("t", "practice"), quit]
  }
}

fn read_keys(edit app: App) {
  proved require app.question is none

  // The claims of `show` rest on these.
  claim if (old app).practice() is not none { app.has_same_real_game(old app) }
  claim (old app.season.days).is_prefix_of(app.season.days)

  if ui.is_pressed(:char('?')) { return app.show_help() }
  if ui.is_pressed(:char('q')) {
    return if app.has_work_to_lose() { app.ask(:quit) } else { ui.quit() }
  }

  match app.page {
    :help | :knowledge => if ui.is_pressed(:enter) or ui.is_pressed(:escape) { app.go_on() }
    :writing => writing_keys(edit app)
    :tried(_) => if ui.is_pressed(:enter) { app.go_on() }
    :delivery => {
      if ui.is_pressed(:enter) { return app.go_on() }
      if ui.is_pressed(:char('t')) { return app.start_practice() }
    }
    :ending => {
      if ui.is_pressed(:char('n')) { return app.ask(:next_season) }
      if ui.is_pressed(:char('d')) { return app.show_last_delivery() }
      if ui.is_pressed(:char('t')) { return app.start_practice() }
    }
  }
}

fn writing_keys(edit app: App) {
  claim if (old app).practice() is not none { app.has_same_real_game(old app) }
  claim (old app.season.days).is_prefix_of(app.season.days)

  for (key, mods, command) in editing_keys {
    if ui.is_pressed(key, mods) { return app.apply(command) }
  }

  if ui.is_pressed(:char('k')) { return app.show_knowledge() }
  if app.practice() is none {
    if ui.is_pressed(:enter) { return app.send() }
    if ui.is_pressed(:char('d')) { return app.show_last_delivery() }
  } else {
    if ui.is_pressed(:enter) { return app.try_note() }
    if ui.is_pressed(:char('h')) { return app.ask_for_hint() }
    if ui.is_pressed(:char('[')) { return app.step_days(-1) }
    if ui.is_pressed(:char(']')) { return app.step_days(1) }
    if ui.is_pressed(:escape) { return app.leave_practice() }
  }
}
