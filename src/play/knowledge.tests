// Reads his abbreviations and the pantry from the screen, and compares them with the season's.
import random
import ../catalog { Item }
import ../helpers
import ../season { Season, plain_allowances }
import ./game { Game, catalog_words }
import ./keyboard { escape }

// Sends just these characters of the carrots' number and name.
fn send_carrots(edit game: Game, kept: Str) {
  order = game.app.season.order()
  expect order.text.contains("carrots")
  lines = order.lines.map(line => if line.party.dish == :carrots { kept } else { "" })
  game.play_day(helpers.draft_keeping(order, lines))
}

fn after_three_names_for_carrots() -> Game {
  var game = Game(7)
  send_carrots(edit game, "4carrot")
  send_carrots(edit game, "3carrts")
  send_carrots(edit game, "3carots")
  game
}

test "a list of abbreviations that doesn't fit has whole ones, and a count of the rest" {
  var game = after_three_names_for_carrots()
  expect game.rows_after("").has("▸carrots 3 carrot +2 paste 2 stew 4")
}

test "k shows all that he knows, and the draft, its cursor and its undo are kept" {
  var game = after_three_names_for_carrots()
  (whole, trimmed) = (game.rows_after(""), game.rows_after("x"))
  editor = copy game.app.editor
  expect trimmed != whole

  page = game.rows_after("k")
  expect page.has("carrots 3 carrot carrts carots") and page.has("In the pantry: nothing")
  expect game.rows_after(each("\r", escape)) == trimmed and game.app.editor == editor
  expect game.rows_after("u") == whole
}

test "the page of all that he knows wraps a long list" {
  var game = Game(0)
  _ = game.resized(24, 60)
  game.play_carelessly(plain_allowances.size - 1)
  words = game.screen_after("k").replace("│", " ").words().map(word => Text(word))
  lists = Item.all.map(item => game.app.season.storekeeper.abbreviations_for(item))
  expect lists.any(known => known.join(" ").size > 10)
  expect lists.all(known => known.all(abbreviation => words.has(abbreviation)))
}

// Returns the words after an item's name in the catalog, as far as the next name. No abbreviation
// is a name in full.
fn catalog_entry(page: Str, item: Item) -> List<Text> {
  words = catalog_words(page)
  rest = words[(words.find(item.name) else panic("{item.name} isn't in the catalog")) + 1..]
  copy rest[..rest.find_where(word => Item.from_name(word) is not none) else rest.size]
}

fn pantry_entries(season: Season) -> List<Text> {
  pantry = season.hut.pantry
  entries = Item.all
    .filter(item => pantry.any(food => food == item))
    .map(item => "{pantry.count(food => food == item)} {item.name}")
  if entries.is_empty() { ["nothing"] } else { entries }
}

// A list that fits in `room` is shown whole. Any other has as many whole entries as there's room
// for, and then how many are left out.
fn expect_list(shown: Str, entries: [Text], separator: Str, room: Int) {
  if entries.join(separator).size <= room {
    expect shown == entries.join(separator)
    return
  }

  (listed, some(count)) = shown.cut_text(" +") else panic("{shown} has no count")
  left_out = count.to_int() else panic("{count} isn't a count")
  expect left_out > 0 and listed == entries[..entries.size - left_out].join(separator)
  expect shown.size <= room < shown.size + separator.size + entries[entries.size - left_out].size
}

// The columns that the writing page has for each list.
const room_for_pantry = 61
const room_for_abbreviations: List<Int> = [13, 14, 14]

fn expect_only_whole_entries(rows: [Text], season: Season) {
  for at, item in Item.all {
    words = catalog_entry(rows.join(" "), item)
    known = season.storekeeper.abbreviations_for(item)
    expect words[0] == "{season.storekeeper.usual(item)}"
    expect_list(words[1..].join(" "), known, " ", room_for_abbreviations[at / 8])
  }

  pantry = rows[5].strip_prefix("In the pantry: ") else panic("the pantry isn't shown")
  expect_list(pantry, pantry_entries(season), ", ", room_for_pantry)
}

fn expect_everything(page: Str, season: Season) {
  for item in Item.all {
    expect catalog_entry(page, item)
      == ["{season.storekeeper.usual(item)}"] + season.storekeeper.abbreviations_for(item)
  }

  expect page.contains("In the pantry: {pantry_entries(season).join(", ")} His catalog")
}

// Plays a season, checks both pages each day, and returns the rows of the writing pages.
fn checked_rows(seed: Int) -> List<Text> {
  var game = Game(seed), rng = random.new(seed), all = List<Text>()
  while not game.app.season.is_over() {
    rows = game.rows_after("")
    expect_only_whole_entries(rows, game.app.season)
    expect_everything(game.read_page("k"), game.app.season)
    all.extend(rows)
    game.play_day(helpers.hoarding_draft(edit rng, game.app.season))
  }

  all
}

test "after any notes, each abbreviation and food is shown whole, and k shows all" (seed: Int) {
  set_time_limit(120s)

  // Only the part of the note that's over the allowance may run off the screen.
  expect checked_rows(seed).all(row => not row.contains("…") or row.contains("·"))
}

test "the random notes make the pantry and the abbreviations too long for the writing page" {
  set_time_limit(120s)
  counted = List.filled_by(4, seed => checked_rows(seed).filter(row => row.contains(" +"))).join([])
  expect counted.any(row => row.starts_with("In the pantry"))
  expect counted.any(row => not row.starts_with("In the pantry"))
}

test "practice shows each morning's lists, and no later ones" (seed: Int) {
  set_time_limit(120s)
  var game = Game(seed), rng = random.new(seed), mornings = List<Season>()
  while not game.app.season.is_over() {
    mornings.push(game.app.season)
    game.play_day(helpers.hoarding_draft(edit rng, game.app.season))
  }

  game.press("t")
  for morning in reverse mornings {
    // A try mustn't leave anything behind.
    expect_only_whole_entries(game.rows_after("\r\r"), morning)
    expect_everything(game.read_page("k"), morning)
    game.press("[")
  }
}
