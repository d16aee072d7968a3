// Lemmas about where the order's characters end up in the note.
part of draft

proof fn kept_parts_join(text: [u8], kept: [Bool], middle: Int, end: Int) {
  require 0 <= middle <= end <= min(text.size, kept.size)
  claim kept_of(text, kept, 0, end)
    == kept_of(text, kept, 0, middle) + kept_of(text, kept, middle, end)
}

// What's kept of any stretch of the order is a stretch of the note.
pub proof fn stretch_is_in_note(draft: Draft, start: Int, end: Int) {
  require 0 <= start <= end <= draft.kept.size
  claim draft.place_in_note(start) <= draft.place_in_note(end) <= draft.note_bytes().size
  claim draft.note_bytes()[draft.place_in_note(start)..draft.place_in_note(end)]
    == kept_of(draft.order.text, draft.kept, start, end)

  kept_parts_join(draft.order.text, draft.kept, end, draft.kept.size)
}

pub proof fn kept_character_is_in_note(draft: Draft, at: Int) {
  require 0 <= at < draft.kept.size, draft.kept[at]
  claim draft.place_in_note(at + 1) == draft.place_in_note(at) + 1
  claim draft.note_bytes().get(draft.place_in_note(at)) == draft.order.text[at]
}

// A character is on the same side of any place in the note as it was in the order.
pub proof fn nothing_moves(draft: Draft, at: Int, place: Int) {
  require 0 <= at < draft.kept.size, draft.kept[at], 0 <= place <= draft.kept.size
  claim (at < place) == (draft.place_in_note(at) < draft.place_in_note(place))
}

pub proof fn kept_size_is_count(text: [u8], kept: [Bool], start: Int, end: Int) {
  require 0 <= start <= end <= min(text.size, kept.size)
  claim kept_of(text, kept, start, end).size == kept[start..end].count(is_kept => is_kept)
}

// The position in the order, before `end`, of the character at this place in the note.
pub spec fn Draft.source_of(self, place: Int, end: Int) -> Int {
  claim if 0 <= place < @place_in_note(end) {
    0 <= result < end <= @kept.size and @kept[result] and @place_in_note(result) == place
  }

  if end <= 0 or @place_in_note(end - 1) <= place { end - 1 } else { @source_of(place, end - 1) }
}
