// Lemmas that tie a line of the order to what the storekeeper read.
part of review

// Unless they run together with others, the letters of a name are one scrap.
proof fn name_is_read_alone(draft: Draft, line: Line, all: [Guess]) {
  require is_reading(draft.note_bytes(), all), line.is_written_in(draft.order.text)

  spec own = own_guesses(draft, line, all)
  spec letters = kept_of_name(draft, line)
  claim is_trimmed_from(letters, line.party.dish.name)
  claim if not letters.is_empty() {
    (own.size == 1 and own[0].scrap.letters.bytes == letters)
      == every guess in own { not runs_past_name(draft, line, guess) }
  }

  (note, split) = (draft.note_bytes(), all.map(guess => guess.scrap))
  (from, to) = (draft.place_in_note(line.name_start), draft.place_in_note(line.name_end))
  kept_is_trimmed(draft.order.text, draft.kept, line.name_start, line.name_end)
  stretch_is_in_note(draft, line.name_start, line.name_end)
  storekeeper.scraps_are_in_note(note, all)
  if letters.is_empty() { return }

  scraps.trimmed_name_is_a_word(letters, line.party.dish)
  if every guess in own { not runs_past_name(draft, line, guess) } {
    scraps.uncrossed_word_is_one_scrap(note, split, from, to)
    if split.find_where(scrap => scrap.start == from) is some(only) {
      filter_keeps_one(all, only, guess => reads_name(draft, line, guess))
    }
  } else if own.size == 1 {
    prove every place in from..to { own[0].scrap.start <= place < own[0].scrap.end } by {
      scraps.part_could_be_word(letters, place - from, place - from + 1)
      prove scraps.could_be_word(note[place..place + 1]) and scraps.is_covered(note, place, split)
      if split.find_where(scrap => scrap.start <= place < scrap.end) is some(at) {
        prove own.has(all[at])
      }
    }
  }
}

proof fn filter_keeps_one<T: Exact>(items: [T], only: Int, passes: fn(T) -> Bool) {
  require 0 <= only < items.size, every at, item in items { passes(item) == (at == only) }
  claim identical(items.filter(passes), [items[only]])
}

proof fn kept_is_trimmed(text: [u8], kept: [Bool], start: Int, end: Int) {
  require 0 <= start <= end <= min(text.size, kept.size)
  claim is_trimmed_from(kept_of(text, kept, start, end), text[start..end])
  decreases end

  if start < end { kept_is_trimmed(text, kept, start, end - 1) }
}

// If a line's number was sent, it's the last one before any guess at that line's name.
proof fn number_is_before_guess(draft: Draft, line: Line, guess: Guess, all: [Guess]) {
  require is_reading(draft.note_bytes(), all), line.is_written_in(draft.order.text)
  require all.has(guess), reads_name(draft, line, guess), draft.kept[line.start]

  spec place = draft.place_in_note(line.start)
  claim place < guess.scrap.start < draft.note_bytes().size
    and draft.note_bytes()[place] == '0' + line.party.size
  claim every later in place + 1..guess.scrap.start {
    not storekeeper.is_number_at(draft.note_bytes(), later)
  } by {
    source = draft.source_of(later, draft.kept.size)
    kept_character_is_in_note(draft, source)
    nothing_moves(draft, source, line.start)
    nothing_moves(draft, source, line.name_end)
  }

  kept_character_is_in_note(draft, line.start)
  nothing_moves(draft, line.start, line.name_start)
}

proof fn wrong_number_is_an_earlier_lines(draft: Draft, line: Line, guess: Guess, all: [Guess]) {
  require is_reading(draft.note_bytes(), all), line.is_written_in(draft.order.text)
  require all.has(guess), reads_name(draft, line, guess)
  require guess.parcel is some(parcel) and parcel.quantity != line.party.size
  claim guess.number is none or not draft.kept[line.start]
  claim every other in draft.order.lines {
    if used_number_of(draft, other, guess) { other.start < line.start }
  } by {
    nothing_moves(draft, other.start, line.name_end)
  }

  number = guess.number else return
  note = draft.note_bytes()
  if all.find(guess) is some(at) { prove has_last_number(note, all[..at], all[at]) }
  source = draft.source_of(number.at, draft.kept.size)

  // The line has no other digit, and its own number would have brought the right quantity.
  nothing_moves(draft, source, line.start)
  if draft.kept[line.start] { number_is_before_guess(draft, line, guess, all) }
}

proof fn whole_line_brings_its_parcel(draft: Draft, line: Line, all: [Guess]) {
  require is_reading(draft.note_bytes(), all), line.is_written_in(draft.order.text)
  require is_kept_whole(draft, line)

  spec parcel = Parcel { item: line.party.dish, quantity: line.party.size }
  claim any guess in own_guesses(draft, line, all) { guess.parcel == parcel }

  kept_character_is_in_note(draft, line.start)
  stretch_is_in_note(draft, line.start + 1, line.name_start)
  stretch_is_in_note(draft, line.name_start, line.name_end)
  kept_size_is_count(draft.order.text, draft.kept, 0, line.name_start)
  whole = storekeeper.WholeLine {
    start: draft.place_in_note(line.start),
    name_start: draft.place_in_note(line.name_start),
    parcel,
  }

  storekeeper.whole_line_is_understood(draft.note_bytes(), all, whole)
}
