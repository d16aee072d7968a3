// A cursor and an undo history over a draft. The cursor also visits dropped characters, so that
// they can be put back.
import ./draft { Draft }
import ./orders { Line, Order }

pub type Command =
  | left
  | right
  | up
  | down
  | home
  | end
  | next_word
  | toggle_character
  | drop_previous
  | toggle_word
  | toggle_number
  | drop_repeated_words
  | drop_spaces
  | undo

type Version { draft: Draft, cursor: Size }

pub type Editor {
  pub readonly draft: Draft,
  pub readonly cursor: Size = 0,
  // The player has just tried to send the draft, and it's too long. Any command ends that.
  pub readonly was_refused: Bool = false,
  past: List<Version> = [],
}
  claim @cursor < @draft.kept.size
  claim every version in @past {
    version.draft.order == @draft.order and version.cursor < @draft.kept.size
  }

pub fn Editor.new(take order: Order) -> Editor {
  require not order.lines.is_empty()
  claim result.draft.order == old order

  Editor.open(Draft(order))
}

// Starts from a draft that may be trimmed already, with nothing to undo.
pub fn Editor.open(take draft: Draft) -> Editor {
  require not draft.order.lines.is_empty()
  claim result.draft == old draft

  Editor { cursor: draft.order.lines[0].name_start, draft }
}

pub fn Editor.line(self) -> Line { @draft.order.lines[@row()] }

fn Editor.row(self) -> Size {
  @draft.order.lines.find_where(line => @cursor < line.end) else panic("the cursor is in the order")
}

pub fn Editor.apply(edit self, command: Command) {
  claim never panics
  claim @draft.order == old @draft.order

  @was_refused = false
  before = Version { draft: @draft, cursor: @cursor }
  line = @line()
  match command {
    :left => @move_to(@cursor - 1)
    :right => @move_to(@cursor + 1)
    :up => @move_to_name(@row() - 1)
    :down => @move_to_name(@row() + 1)
    :home => @move_to(line.start)
    :end => @move_to(line.end - 1)
    :next_word => @move_to(@word().1)
    :toggle_character => {
      @draft.toggle(@cursor)
      @move_to(@cursor + 1)
    }
    :drop_previous => if @draft.kept[..@cursor].find_last_where(is_kept => is_kept) is some(at) {
      @draft.drop(at, at + 1)
      @move_to(at)
    }
    :toggle_word => {
      (start, end) = @word()
      @draft.toggle_word(start, end)
      @move_to(end)
    }
    :toggle_number => @draft.toggle(line.start)
    :drop_repeated_words => @draft.drop_repeated_words()
    :drop_spaces => @draft.drop_spaces()
    :undo => {
      if @past.pop() is some(version) { (@draft, @cursor) = (version.draft, version.cursor) }
      return
    }
  }

  if @draft != before.draft { @past.push(before) }
}

// Makes any number of changes as one edit.
pub fn Editor.change_to(edit self, take draft: Draft) {
  require draft.order == @draft.order
  claim @draft == old draft

  @was_refused = false
  @past.push(Version { draft: replace(edit @draft, draft), cursor: @cursor })
}

pub fn Editor.refuse(edit self) { @was_refused = true }

// The same draft, cursor and undo, marked as refused.
pub spec fn Editor.refused(self) -> Editor { Editor { ..self, was_refused: true } }

// The cursor stays where it is if there's no such place.
fn Editor.move_to(edit self, at: Int) {
  if 0 <= at < @draft.kept.size { @cursor = at }
}

// Moving past the last line goes round to the first.
fn Editor.move_to_name(edit self, row: Int) {
  @cursor = @draft.order.lines[row.floor_mod(@draft.order.lines.size)].name_start
}

// Returns the start and end of the word at the cursor, including the space after it.
fn Editor.word(self) -> (Size, Size) {
  text = @draft.order.text.bytes
  start = if text[..@cursor].find_last(' ') is some(at) { at + 1 } else { 0 }
  end = if text[@cursor..].find(' ') is some(at) { @cursor + at + 1 } else { text.size }
  (start, end)
}
