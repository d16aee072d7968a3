// What the screen shows, and what each key does. It's laid out for 80 columns by 24 rows.
part help_view, writing_view, knowledge_view, delivery_view, ending_view, question_view, keys

import extra/term_ui as ui
import extra/tui { Key, Mods, Run, Style }
import ./app { App, Page, Question }
import ./catalog { Item }
import ./draft { Draft }
import ./editor { Command, Editor }
import ./hut { Supper }
import ./orders { Line }
import ./practice { Practice }
import ./review { Outcome }
import ./scraps
import ./season { Day, Season, plain_allowances }
import ./storekeeper { Storekeeper }
import ./words/goods
import ./words/hint_words
import ./words/reasons
import ./words/story

const min_columns = 80
const min_rows = 24
const size_notice: Text = "Needs {min_columns} by {min_rows}"

const plain = Style {}
const strong = Style { bold: true }
const muted = Style { dim: true }
const good = Style { color: :green }
const bad = Style { color: :red }
const accent = Style { color: :cyan }
const practice_mark = Style { color: :yellow, bold: true, reverse: true }

// This runs again after every key, so change the state only inside a handler.
pub fn show(edit app: App) {
  // No key in practice changes the season, today's draft or the page to come back to.
  claim if (old app).practice() is not none { app.has_same_real_game(old app) }

  // The days that were sent are all kept, unless the question about the next season was open.
  claim old app.question == :next_season or (old app.season.days).is_prefix_of(app.season.days)

  ui.with_size((columns, rows) => {
    is_too_small = columns < min_columns or rows < min_rows
    header(app, is_too_small)
    show_page(app)
    key_hints(key_row(app.page, is_practice: app.practice() is not none))
    if app.question is some(question) { ask(edit app, question) } else { read_keys(edit app) }
    if is_too_small { show_size_notice() }
  })
}

fn show_page(app: App) {
  match app.page {
    :help => help_page()
    :writing => if app.open_editor() is some(editor) {
      writing_page(app.morning(), editor, app.practice())
    }
    :knowledge => knowledge_page(app.morning())
    :delivery => delivery_page(app.season)
    :tried(evening) => delivery_page(evening, real: app.practice()?.day().real)
    :ending => ending_page(app.season)
  }
}

// The points are the real season's, even in practice.
fn header(app: App, is_too_small: Bool) {
  season = app.season
  ui.row(gap: 3, padding: (1, 0), () => {
    if is_too_small {
      ui.label("", width: :fixed(size_notice.size))  // The notice is drawn over this.
    } else {
      ui.label("▲ Short Note Down the Mountain", style: strong)
    }

    if app.practice() is some(practice) {
      ui.label(" Practice: day {practice.at + 1} ", style: practice_mark)
    } else {
      ui.label(stage(app.page, season.days.size), style: accent)
    }

    ui.spacer()
    if not season.days.is_empty() {
      ui.label("Points: {season.points()} of {season.most_points()}")
    }
  })
}

fn stage(page: Page, days_sent: Size) -> Text {
  match page {
    :help => "How to play"
    :writing => "Day {days_sent + 1} of {plain_allowances.size}"
    :knowledge => "All that he knows"
    :delivery | :tried(_) => "Day {days_sent} of {plain_allowances.size}"
    :ending => "The season is over"
  }
}

// This is drawn last and on top, since a crowded header would cut it short and a dialog cover it.
fn show_size_notice() {
  ui.overlay(:top_left, width: :fixed(size_notice.size), height: :fixed(1), () => {
    ui.canvas((edit frame) => frame.put(0, 0, size_notice, Style { ..bad, bold: true }))
  })
}

// Draws one row of keys, each with what it does.
fn key_hints(hints: [(Str, Str)]) {
  var runs = List<Run>()
  for (key, action) in hints {
    runs.push(Run { text: " {key}", style: accent })
    runs.push(Run { text: " {action} " })
  }

  ui.styled_text(runs, wraps: false)
}

// Spaces count against the allowance, so they have to be seen.
fn with_visible_spaces(text: Str) -> Text { text.replace(" ", "·") }
