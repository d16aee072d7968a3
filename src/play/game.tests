// Plays the game through its screen, for the tests that read a page as a player would.
import extra/term_ui as ui
import extra/tui
import ../app { App }
import ../catalog { Item }
import ../draft { Draft }
import ../helpers
import ../players { Player }
import ../view
import ./keyboard { down }

// A game on the smallest terminal that it's meant for.
pub data Game { app: App, session: ui.Session = ui.Session.new((80, 24)) }

// Starts at the writing page of the season's first day.
pub fn Game.new(seed: Int) -> Game {
  var game = Game { app: App(seed) }
  game.press("\r")
  game
}

fn Game.frame_after(edit self, keys: Str) -> tui.Frame {
  @session.send_keys(keys)
  edit app = @app
  @session.render((edit provider) => with ui.View = edit provider { view.show(edit app) })
}

pub fn Game.press(edit self, keys: Str) { _ = @frame_after(keys) }

pub fn Game.screen_after(edit self, keys: Str) -> Text { @frame_after(keys).text() }

pub fn Game.press_event(edit self, event: tui.Event) {
  @session.send_event(event)
  @press("")
}

// Presses one of the keys that the screen listens for, and returns it. Any number is a `choice`.
pub fn Game.press_any(edit self, choice: Size, except_q: Bool = false) -> tui.Event {
  events = @session.active_events().filter(event => not (except_q and event is :key(:char('q'), _)))
  event = events[choice % events.size]
  @press_event(event)
  event
}

// Returns the screen at its new size.
pub fn Game.resized(edit self, columns: Int, rows: Int) -> Text {
  @session.resize((columns, rows))
  @screen_after("")
}

// Returns each row of the screen with its styles, which show the cursor.
pub fn Game.runs_after(edit self, keys: Str) -> List<List<tui.Run>> { @frame_after(keys).runs() }

// Returns the rows between the header and the key hints, without their borders or the scroll bar.
pub fn Game.rows_after(edit self, keys: Str) -> List<Text> {
  @screen_after(keys).lines()[1..23].map(row => {
    var plain = ""
    for character in row.chars {
      if character is not '─'..='▟' { plain.push_char(character) }
    }

    single_spaced(plain)
  })
}

// None of these keys changes anything, on the screen or off it.
pub fn Game.expect_ignores(edit self, keys: [Str]) {
  (screen, before) = (@runs_after(""), copy @app)
  for key in keys {
    expect @runs_after(key) == screen and @app == before and not @session.has_quit()
  }
}

// Returns the screen after these keys, from the first writing page of season 0.
pub fn screen_on_day_one(keys: Str) -> Text {
  var game = Game(0)
  game.screen_after(keys)
}

pub fn shows_all(screen: Str, parts: [Str]) -> Bool { parts.all(part => screen.contains(part)) }

pub fn single_spaced(text: Str) -> Text { text.words().list().join(" ") }

// Returns the words of the catalog on this page, without its marks.
pub fn catalog_words(page: Str) -> List<Text> {
  (_, some(catalog)) = page.cut_text("abbreviations he knows") else panic("there's no catalog")
  catalog.cut_text("←").0.words().map(word => Text(word.trim_prefix("▸")))
}

// Returns the words in the catalog that are neither names nor quantities.
pub fn abbreviations(rows: [Text]) -> List<Text> {
  catalog_words(rows.join(" "))
    .filter(word => { Item.from_name(word) is none and word.to_int() is none })
}

// Opens a page with this key, scrolls to its end and leaves it. Returns the page's text.
pub fn Game.read_page(edit self, key: Str) -> Text {
  var page = @rows_after(key)
  expect @app.page is not :writing
  loop {
    rows = @rows_after(down)
    if rows == page.last_items(rows.size) { break }
    page.push(rows[rows.size - 1])
  }

  @press("\r")
  single_spaced(page.join(" "))
}

pub fn Game.open_draft(self) -> Draft { @app.open_editor()?.draft else panic("a draft is open") }

// Edits the open draft into this one, and returns the screen. It skips the keys, since each would
// draw a frame.
pub fn Game.change_to(edit self, draft: Draft) -> Text {
  for command in helpers.commands_between(@open_draft(), draft) { @app.apply(command) }
  @screen_after("")
}

// Keeps just the order's first characters.
pub fn Game.cut_to(edit self, size: Size) -> Text {
  @change_to(helpers.cut_to(@open_draft().order, size))
}

// Keeps just these characters of each line's number and name.
pub fn Game.keep(edit self, lines: [Str]) -> Text {
  @change_to(helpers.draft_keeping(@open_draft().order, lines))
}

// Sends this draft, and stops on its delivery.
pub fn Game.send(edit self, draft: Draft) {
  _ = @change_to(draft)
  @press("\r")
  expect @app.page is :delivery
}

// Sends this draft, and goes on.
pub fn Game.play_day(edit self, draft: Draft) {
  @send(draft)
  @press("\r")
}

// Plays a day for each size, with that many of the order's first characters.
pub fn Game.play_cuts(edit self, sizes: [Size]) {
  for size in sizes { @play_day(helpers.cut_to(@app.season.order(), size)) }
}

pub fn Game.play_carelessly(edit self, days: Size) {
  for _ in 0..days { @play_day(Player.careless.trim(@app.season)) }
}

// Plays season 0 with the same first notes each time, and stops on this day's delivery.
pub fn delivery_of(day: Size) -> Game {
  notes = [
    ["4beans", "cars", "3stew", "4pears"],
    ["3pears", "4peas", "4bns", "6pt"],
    ["6cart", "3st", "3pr", "be"],
  ]

  var game = Game(0)
  for at, lines in notes[..day] {
    if at > 0 { game.press("\r") }
    game.send(helpers.draft_keeping(game.app.season.order(), lines))
  }

  game
}

// Plays those same notes, and stops on this day's writing page.
pub fn morning_of(day: Size) -> Game {
  var game = delivery_of(day - 1)
  game.press("\r")
  game
}

// Stops on the last page of a season in which nothing was saved for the late days.
pub fn finished_season(seed: Int) -> Game {
  var game = Game(seed)
  game.play_cuts([34, 21, 16, 13, 11, 0, 0, 0, 0, 0])
  game
}

// Stops on the season's last page, with nothing delivered and nothing taught. The first five notes
// are padded with numbers and spaces, so that the late days have just their plain allowances.
pub fn after_blank_notes() -> Game {
  var game = Game(0)
  for size in [22, 22, 18, 13, 11, 0, 0, 0, 0, 0] {
    var draft = Draft(game.app.season.order())
    for at, byte in copy draft.order.text.bytes {
      if byte.is_letter() { draft.drop(at, at + 1) }
    }

    if draft.sources().get(size) is some(at) { draft.drop(at, draft.kept.size) }
    game.play_day(draft)
  }

  game
}
