import ./helpers

const full_order = "6 tins of soup and 2 bags of rice"

fn after(commands: [Command]) -> Editor {
  var editor = Editor(Order(helpers.parties([(6, :soup), (2, :rice)])))
  for command in commands { editor.apply(command) }
  editor
}

fn note_after(commands: [Command]) -> Text { after(commands).draft.note() }

test "the cursor starts on the first name, and steps on after a drop" {
  expect note_after([:right, :toggle_character, :toggle_character])
    == "6 tins of sp and 2 bags of rice"
}

test "a dropped character can be put back" {
  expect note_after([:toggle_character, :left, :toggle_character]) == full_order
}

test "up and down go from name to name, and round the ends" {
  expect after([:down]).cursor == 29 and after([:up]).cursor == 29
  expect after([:down, :down]).cursor == 10
}

test "the cursor stops at the ends of the order" {
  expect after([:home, :left, :drop_previous]).cursor == 0
  expect after([:down, :end, :right, :next_word]).cursor == full_order.size - 1
}

test "dropping backward skips what's already dropped" {
  expect note_after([:drop_repeated_words, :drop_spaces, :down, :drop_previous, :drop_previous])
    == "6sourice"
}

test "a word goes with the space after it" {
  expect note_after([:home, :next_word, :right, :toggle_word, :toggle_word])
    == "6 soup and 2 bags of rice"
}

test "a dropped word is put back, even if the space after it was kept" {
  expect note_after([:drop_repeated_words, :left, :left, :toggle_word]) == "6of soup 2 rice"
}

test "a line's number can be dropped from anywhere in the line" {
  expect note_after([:drop_repeated_words, :down, :toggle_number]) == "6 soup  rice"
}

test "undo takes back the last change, and not the last move" {
  undone = after([:drop_repeated_words, :toggle_character, :down, :drop_repeated_words, :undo])
  expect undone.draft.note() == "6 soup 2 rice" and undone.cursor == 10
}

test "enough undos bring back the full order" (commands: List<Command>) {
  expect after(commands).cursor < full_order.size
  expect note_after(commands + List.filled(commands.size, Command.undo)) == full_order
}

// The words are numbered from 0, and a space belongs to the word before it.
fn word_number(at: Size) -> Size { full_order[..at].count(" ") }

fn is_word_dropped(kept: [Bool], word: Size) -> Bool {
  for at, is_kept in kept {
    if is_kept and word_number(at) == word and full_order[at] != ' ' { return false }
  }

  true
}

// Whether README.md's table of keys says that this character is kept after the command.
fn should_keep(before: Editor, command: Command, at: Size) -> Bool {
  (kept, cursor) = (before.draft.kept, before.cursor)
  match command {
    :toggle_character if at == cursor => not kept[at]
    :drop_previous if at < cursor => kept[at] and kept[at + 1..cursor].has(true)
    :toggle_word if word_number(at) == word_number(cursor) => is_word_dropped(kept, word_number(at))
    :toggle_number if at == before.line().start => not kept[at]
    :drop_repeated_words => kept[at] and "6........ soup.... 2........ rice"[at] != '.'
    :drop_spaces => kept[at] and full_order[at] != ' '
    else => kept[at]
  }
}

test "each key drops or puts back just what it should, in any draft" (commands: List<Command>) {
  var editor = after([])
  for command in commands {
    before = copy editor
    editor.apply(command)
    if command is not :undo {
      expect editor.draft.kept
        == List.filled_by(full_order.size, at => should_keep(before, command, at))
    }
  }
}
