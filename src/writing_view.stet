// The page on which the player trims the order, for real or in practice.
part of view

const catalog_columns = 3
const catalog_title = "His catalog, with usual quantities and the abbreviations he knows"

// The underline shows on a dropped space, and on a terminal with no colors.
const change_mark = Style { color: :yellow, underline: true }

fn writing_page(season: Season, editor: Editor, practice: read Practice?) {
  marked = practice?.advice?.changes else []
  ui.panel("The order, Season {season.seed}", padding: (1, 0), () => {
    for line in editor.draft.order.lines { order_line(editor, line, marked) }
    ui.row(() => {
      ui.label("In the pantry: ", style: muted)
      short_list(goods.store_entries(season.hut.pantry), ", ", muted)
    })
  })

  device(season, editor, practice)

  line = editor.line()
  catalog_panel(season.storekeeper, editor.draft.kept_between(line.name_start, line.name_end))
  key_hints([
    ("←↑↓→", "move"),
    ("Space", "drop or keep"),
    ("w", "word"),
    ("n", "number"),
    ("r", "repeated words"),
    ("s", "spaces"),
  ])
}

fn order_line(editor: Editor, line: Line, marked: [Size]) {
  var runs = List<Run>()
  for at in line.start..line.end {
    character = editor.draft.order.text[at..at + 1]
    base = Style {
      ..if marked.has(at) { change_mark } else { plain },
      reverse: at == editor.cursor,
    }

    if editor.draft.kept[at] {
      runs.push(Run { text: with_visible_spaces(character), style: Style { ..base, bold: true } })
    } else {
      style = Style { ..base, dim: true, strike: character != " " }
      runs.push(Run { text: character, style })
    }
  }

  ui.row(() => {
    ui.styled_text(runs, wraps: false, width: :fixed(26))
    kept = editor.draft.kept_between(line.start, line.end)
    ui.label(with_visible_spaces(kept), style: accent, width: :fixed(26))
    ui.label("for the {line.party.guests.name}", style: muted)
  })
}

// The battery ends the row below the note. When h's words need that row it moves up beside the
// note, where there's room, since h always leaves a note that fits.
fn device(season: Season, editor: Editor, practice: read Practice?) {
  (note, allowance) = (editor.draft.note(), season.allowance())
  excess = note.size - allowance
  title = "Your note: {note.size} of {allowance} characters"
  ui.panel(title, padding: (1, 0), border_style: if excess > 0 { bad } else { good }, () => {
    if practice is some(open) and open.advice is some(advice) {
      ui.row(() => {
        note_text(note, allowance)
        battery(season, note.size)
      })

      ui.label(hint_words.for_advice(advice, open.day().real.most_points()), style: Style {
        color: :yellow,
      })
    } else {
      ui.row(() => note_text(note, allowance))
      ui.row(() => {
        fit_label(excess, editor.was_refused, is_practice: practice is not none)
        ui.spacer()
        battery(season, note.size)
      })
    }
  })
}

// A bar marks where the allowance ends.
fn note_text(note: Str, allowance: Size) {
  sendable = note.first_bytes(allowance)
  ui.styled_text(
    runs: [
      Run { text: with_visible_spaces(sendable), style: strong },
      Run { text: "_".repeat(allowance - sendable.size), style: muted },
      Run { text: "┃", style: muted },
      Run { text: with_visible_spaces(note[sendable.size..]), style: bad },
    ],
    wraps: false,
    width: :fill,
  )
}

fn fit_label(excess: Int, was_refused: Bool, is_practice: Bool) {
  if was_refused {
    ui.label("Not sent! Drop {excess} more first.", style: Style { ..bad, reverse: true })
  } else if excess > 0 {
    ui.label("Drop {excess} more.", style: bad)
  } else if is_practice {
    ui.label("It fits. Enter tries it, for practice.", style: good)
  } else {
    ui.label("It fits. Enter sends it.", style: good)
  }
}

fn battery(season: Season, note_size: Size) {
  day = season.days.size
  gauge = "█".repeat(plain_allowances.size - day) + "░".repeat(day)
  outlook = match season.allowance_tomorrow(note_size) {
    some(allowance) => "{allowance} tomorrow"
    none => "the last note"
  }

  ui.label("Battery {gauge}  {outlook}", style: muted)
}

// The items that `letters` could mean stand out.
fn catalog_panel(storekeeper: Storekeeper, letters: Str) {
  rows = Item.all.size.ceil_div(catalog_columns)
  ui.panel(catalog_title, height: :fill, padding: (1, 0), () => ui.row(gap: 1, () => {
    for items in Item.all.chunks(rows) {
      ui.column(width: :fill, () => {
        for item in items { catalog_entry(storekeeper, item, letters) }
      })
    }
  }))
}

// He takes a name in full as it stands, so "peas" can't mean pears.
fn could_mean(letters: Str, item: Item) -> Bool {
  if Item.from_name(letters) is some(named) { return named == item }
  not letters.is_empty() and scraps.fits(letters, item.name)
}

fn catalog_entry(storekeeper: Storekeeper, item: Item, letters: Str) {
  could_be_meant = could_mean(letters, item)
  marker = if could_be_meant { "▸" } else { " " }
  ui.row(() => {
    ui.label(
      "{marker}{item.name.pad_end(8)}{storekeeper.usual(item)} ",
      style: if could_be_meant { Style { color: :yellow, bold: true } } else { plain },
    )
    short_list(storekeeper.abbreviations_for(item), " ", accent)
  })
}

// Fills the rest of a row with a list. Cutting it short could show what looks like another entry.
fn short_list(entries: [Text], separator: Str, style: Style) {
  ui.with_size(height: :fixed(1), (columns, _) => {
    ui.label(whole_entries(entries, separator, columns), style)
  })
}

// Returns as many entries as fit, and then how many are left out, as in "carrot +2".
fn whole_entries(entries: [Text], separator: Str, columns: Size) -> Text {
  all = entries.join(separator)
  if all.size <= columns { return all }
  for shown in reverse 1..entries.size {
    text = "{entries[..shown].join(separator)} +{entries.size - shown}"
    if text.size <= columns { return text }
  }

  "+{entries.size}"
}
