// The pages on which the player tries a past day again.
part of view

const practice_mark = Style { color: :yellow, bold: true, reverse: true }

// Only the header reads the `real` season. Returns whether the player has asked to leave practice.
fn show_practice(edit practice: Practice, real: Season, is_too_small: Bool) -> Bool {
  header(real, is_too_small, " Practice: day {practice.at + 1} ", practice_mark)
  match practice.page {
    :help => {
      help_page()
      key_hints([("Enter", "back to the draft"), ("↑↓", "scroll"), ("q", "quit")])
      if is_dismissed() { practice.show_draft() }
    }
    :writing => {
      practice_page(practice)
      practice_keys(edit practice)
      if ui.is_pressed(:escape) { return true }
    }
    :knowledge => {
      knowledge_page(practice.day().morning)
      if is_dismissed() { practice.show_draft() }
    }
    :delivery(evening) => {
      delivery_page(evening, practice.day().real)
      key_hints([("Enter", "back to the draft"), ("↑↓", "scroll"), ("q", "quit")])
      if ui.is_pressed(:enter) { practice.show_draft() }
    }
  }

  if ui.is_pressed(:char('?')) { practice.show_help() }
  false
}

fn practice_keys(edit practice: Practice) {
  if pressed_command() is some(command) { practice.apply(command) }
  if ui.is_pressed(:enter) { practice.try_note() }
  if ui.is_pressed(:char('h')) { practice.ask_for_hint() }
  if ui.is_pressed(:char('[')) { practice.open_day(practice.at - 1) }
  if ui.is_pressed(:char(']')) { practice.open_day(practice.at + 1) }
  if ui.is_pressed(:char('k')) { practice.show_knowledge() }
}

fn practice_page(practice: Practice) {
  draft_page(practice.day().morning, practice.editor, practice)
  key_hints([
    ("Enter", "try"),
    ("u", "undo"),
    ("h", "hint"),
    ("[ ]", "day"),
    ("k", "all he knows"),
    ("?", "help"),
    ("Esc", "leave"),
    ("q", "quit"),
  ])
}
