// Plays the game through its screen, for the tests that read a page as a player would.
import extra/term_ui as ui
import extra/tui
import ./app { App }
import ./draft { Draft }
import ./helpers
import ./keyboard { down, left, right }
import ./view

// A game on the smallest terminal that it's meant for.
pub data Game { app: App, session: ui.Session = ui.Session.new((80, 24)) }

// Starts at the writing page of the season's first day.
pub fn Game.new(seed: Int) -> Game {
  var game = Game { app: App(seed) }
  game.press("\r")
  game
}

fn Game.frame_after(edit self, keys: Str) -> tui.Frame {
  @session.send_keys(keys)
  edit app = @app
  @session.render((edit provider) => with ui.View = edit provider { view.show(edit app) })
}

pub fn Game.press(edit self, keys: Str) { _ = @frame_after(keys) }

pub fn Game.screen_after(edit self, keys: Str) -> Text { @frame_after(keys).text() }

// Returns the screen at its new size.
pub fn Game.resized(edit self, columns: Int, rows: Int) -> Text {
  @session.resize((columns, rows))
  @screen_after("")
}

// Returns each row of the screen with its styles, which show the cursor.
pub fn Game.runs_after(edit self, keys: Str) -> List<List<tui.Run>> { @frame_after(keys).runs() }

// Returns the rows between the header and the key hints, without their borders or the scroll bar.
pub fn Game.rows_after(edit self, keys: Str) -> List<Text> {
  @screen_after(keys).lines()[1..23].map(row => {
    var plain = ""
    for character in row.chars {
      if character is not '─'..='▟' { plain.push_char(character) }
    }

    single_spaced(plain)
  })
}

// Returns the screen after these keys, from the first writing page of season 0.
pub fn screen_on_day_one(keys: Str) -> Text {
  var game = Game(0)
  game.screen_after(keys)
}

pub fn shows_all(screen: Str, parts: [Str]) -> Bool { parts.all(part => screen.contains(part)) }

pub fn single_spaced(text: Str) -> Text { text.words().list().join(" ") }

// Opens a page with this key, scrolls to its end and leaves it. Returns the page's text.
pub fn Game.read_page(edit self, key: Str) -> Text {
  var page = @rows_after(key)
  expect @app.page is not :writing
  loop {
    rows = @rows_after(down)
    if rows == page.last_items(rows.size) { break }
    page.push(rows[rows.size - 1])
  }

  @press("\r")
  single_spaced(page.join(" "))
}

// Trims today's order, which has to be whole, to this draft.
pub fn Game.trim(edit self, draft: Draft) {
  @app.apply(:home)
  for is_kept in draft.kept {
    @app.apply(if is_kept { :right } else { :toggle_character })
  }
}

// Sends this draft and goes on. Returns the text of the delivery page.
pub fn Game.play_day(edit self, draft: Draft) -> Text {
  @trim(draft)
  @read_page("\r")
}

pub fn Game.open_draft(self) -> Draft {
  @app.practice?.editor.draft else @app.editor?.draft else panic("a draft is open")
}

// Edits the draft that's open, in practice or not, into this one. Returns the screen.
pub fn Game.change_to(edit self, draft: Draft) -> Text {
  changes = @open_draft().differences(draft)
  keys = List.filled_by(draft.kept.size, at => if changes.has(at) { "x" } else { right })
  @screen_after(left.repeat(draft.kept.size) + keys.join(""))
}

// Keeps just the order's first characters.
pub fn Game.cut_to(edit self, size: Size) -> Text {
  @change_to(helpers.cut_to(@open_draft().order, size))
}

// Plays a day for each size, with that many of the order's first characters, and goes on.
pub fn Game.send_cuts(edit self, sizes: [Size]) {
  for size in sizes {
    @trim(helpers.cut_to(@app.season.order(), size))
    @press("\r\r")
  }
}

// Stops on the last page of a season in which nothing was saved for the late days.
pub fn finished_season(seed: Int) -> Game {
  var game = Game(seed)
  game.send_cuts([34, 21, 16, 13, 11, 0, 0, 0, 0, 0])
  game
}
