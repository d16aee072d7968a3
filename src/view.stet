// What the screen shows, and what each key does. It's laid out for 80 columns by 24 rows.
part help_view
part writing_view
part knowledge_view
part delivery_view
part ending_view
part practice_view
part question_view

import extra/term_ui as ui
import extra/tui { Key, Mods, Run, Style }
import ./app { App, Question }
import ./catalog { Item }
import ./draft { Draft }
import ./editor { Command, Editor }
import ./explain
import ./hut { Supper }
import ./orders { Line }
import ./practice { Practice }
import ./review { Outcome }
import ./scraps
import ./season { Day, Season, plain_allowances }
import ./storekeeper { Storekeeper }

const min_columns = 80
const min_rows = 24
const size_notice: Text = "Needs {min_columns} by {min_rows}"

const plain = Style {}
const strong = Style { bold: true }
const muted = Style { dim: true }
const good = Style { color: :green }
const bad = Style { color: :red }
const accent = Style { color: :cyan }

// This runs again after every key, so change the state only inside a handler.
pub fn show(edit app: App) {
  // No key in practice changes the season, today's draft or the page to come back to.
  claim if old app.practice is not none {
    identical(app.season, old app.season)
      and identical(app.editor, old app.editor)
      and app.page == old app.page
  }

  // The days that were sent are all kept, unless the question about the next season was open.
  claim old app.question == :next_season or (old app.season.days).is_prefix_of(app.season.days)

  ui.with_size((columns, rows) => {
    is_too_small = columns < min_columns or rows < min_rows
    question = app.question
    if edit app.practice is some(practice) {
      wants_to_leave = show_practice(edit practice, app.season, is_too_small)
      if wants_to_leave { app.practice = none }
    } else {
      show_season(edit app, is_too_small)
    }

    if question is some(open) {
      ask(edit app, open)
    } else if ui.is_pressed(:char('q')) {
      if app.has_work_to_lose() { app.ask(:quit) } else { ui.quit() }
    }

    if is_too_small { show_size_notice() }
  })
}

fn show_season(edit app: App, is_too_small: Bool) {
  match app.page {
    :help => {
      header(app.season, is_too_small, "How to play")
      help_page()
      key_hints([("Enter", "play"), ("↑↓", "scroll"), ("q", "quit")])
      if is_dismissed() { app.go_on() }
    }
    :writing => if app.editor is some(editor) {
      header(app.season, is_too_small, "Day {app.season.days.size + 1} of {plain_allowances.size}")
      writing_page(app, editor)
      writing_keys(edit app)
    }
    :knowledge => {
      header(app.season, is_too_small, "All that he knows")
      knowledge_page(app.season)
      if is_dismissed() { app.go_on() }
    }
    :delivery => {
      header(app.season, is_too_small, "Day {app.season.days.size} of {plain_allowances.size}")
      delivery_page(app.season)
      key_hints([("Enter", "go on"), ("t", "practice"), ("↑↓", "scroll"), ("q", "quit")])
      if ui.is_pressed(:enter) { app.go_on() }
      if ui.is_pressed(:char('t')) { app.start_practice() }
    }
    :ending => {
      header(app.season, is_too_small, "The season is over")
      ending_page(app.season)
      key_hints([("n", "next season"), ("d", "last delivery"), ("t", "practice"), ("q", "quit")])
      if ui.is_pressed(:char('n')) { app.ask(:next_season) }
      if ui.is_pressed(:char('d')) { app.show_last_delivery() }
      if ui.is_pressed(:char('t')) { app.start_practice() }
    }
  }

  if ui.is_pressed(:char('?')) { app.show_help() }
}

fn is_dismissed() -> Bool { ui.is_pressed(:enter) or ui.is_pressed(:escape) }

fn header(season: Season, is_too_small: Bool, stage: Str, stage_style: Style = accent) {
  ui.row(gap: 3, padding: (1, 0), () => {
    if is_too_small {
      ui.label("", width: :fixed(size_notice.size))  // The notice is drawn over this.
    } else {
      ui.label("▲ Short Note Down the Mountain", style: strong)
    }

    ui.label(stage, style: stage_style)
    ui.spacer()
    if not season.days.is_empty() {
      ui.label("Points: {season.points()} of {season.most_points()}")
    }
  })
}

// This is drawn last and on top, since a crowded header would cut it short and a dialog cover it.
fn show_size_notice() {
  ui.overlay(:top_left, width: :fixed(size_notice.size), height: :fixed(1), () => {
    ui.canvas((edit frame) => frame.put(0, 0, size_notice, Style { ..bad, bold: true }))
  })
}

// Draws one row of keys, each with what it does.
fn key_hints(hints: [(Str, Str)]) {
  var runs = List<Run>()
  for (key, action) in hints {
    runs.push(Run { text: " {key}", style: accent })
    runs.push(Run { text: " {action} " })
  }

  ui.styled_text(runs, wraps: false)
}

// Spaces count against the allowance, so they have to be seen.
fn with_visible_spaces(text: Str) -> Text { text.replace(" ", "·") }
