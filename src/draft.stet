// A full order with some of its characters dropped. That's the only way to write a note.
part proofs/draft

import ./orders { Order }

// `kept` has an entry for each character of the order.
pub type Draft { pub readonly order: Order, pub readonly kept: List<Bool> }
  claim @kept.size == @order.text.size

pub fn Draft.new(take order: Order) -> Draft {
  kept = List.filled(order.text.size, true)
  Draft { order, kept }
}

// Where this place in the order has ended up in the note.
pub spec fn Draft.place_in_note(self, at: Int) -> Int {
  kept_of(@order.text.bytes, @kept, 0, at).size
}

// The bytes of `note()`, for claims to use.
pub spec fn Draft.note_bytes(self) -> [u8] { kept_of(@order.text.bytes, @kept, 0, @kept.size) }

// Returns the position in the order of each character of the note.
pub fn Draft.sources(self) -> List<Size> {
  claim result.size == @note_bytes().size
  claim every place, at in result {
    at < @kept.size and @kept[at] and @place_in_note(at) == place
  }

  var sources = List<Size>()
  for at, is_kept in @kept {
    if is_kept { sources.push(at) }
  }

  sources
}

pub fn Draft.note(self) -> Text {
  // The note is the characters that were kept, in their order, and nothing else.
  claim result.bytes == kept_of(@order.text.bytes, @kept, 0, @kept.size)

  @kept_between(0, @kept.size)
}

pub spec fn kept_of(text: [u8], kept: [Bool], start: Int, end: Int) -> [u8] {
  if not (0 <= start < end <= min(text.size, kept.size)) { return [] }
  kept_of(text, kept, start, end - 1) + if kept[end - 1] { [text[end - 1]] } else { [] }
}

pub fn Draft.kept_between(self, start: Size, end: Size) -> Text {
  require end <= @kept.size
  claim never panics
  claim result.bytes == kept_of(@order.text.bytes, @kept, start, end)

  var text = ""
  for at in start..end {
    if @kept[at] { text.push(@order.text[at]) }
  }

  text
}

// Returns the position of each character that only one of two drafts of an order keeps.
pub fn Draft.differences(self, other: Draft) -> List<Size> {
  require other.kept.size == @kept.size

  var places = List<Size>()
  for at, is_kept in @kept {
    if is_kept != other.kept[at] { places.push(at) }
  }

  places
}

pub fn Draft.drop(edit self, start: Size, end: Size) {
  for at in start..end { @kept[at] = false }
}

// Drops this character, or puts it back.
pub fn Draft.toggle(edit self, at: Size) { @kept[at] = not @kept[at] }

// Drops a word and its space, or puts them back if no more than the space is left.
pub fn Draft.toggle_word(edit self, start: Size, end: Size) {
  restores = @kept_between(start, end).is_blank()
  for at in start..end { @kept[at] = restores }
}

// Drops the words that every order repeats, which leaves each number and name with a space between.
pub fn Draft.drop_repeated_words(edit self) {
  for line in copy @order.lines {
    @drop(line.start + 1, line.name_start - 1)
    if line.name_end < line.end { @drop(line.name_end, line.end - 1) }
  }
}

pub fn Draft.drop_spaces(edit self) {
  for at in 0..@kept.size {
    if @order.text[at] == ' ' { @kept[at] = false }
  }
}
