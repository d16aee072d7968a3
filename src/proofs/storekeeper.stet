// Lemmas about any reading of a note.
part of storekeeper

pub proof fn whole_line_is_understood(note: [u8], guesses: [Guess], line: WholeLine) {
  require is_reading(note, guesses), line.is_in(note)
  claim line.is_understood(guesses)

  (all, item) = (guesses.map(guess => guess.scrap), line.parcel.item)
  scraps.name_is_one_scrap(note, all, line.name_start, item)
  small_words_bring_nothing(note, guesses, line)
  if all.find_where(scrap => scrap.start == line.name_start) is some(at) {
    prove is_unused_number(note, guesses[..at], line.start)
  }
}

proof fn small_words_bring_nothing(note: [u8], guesses: [Guess], line: WholeLine) {
  require is_reading(note, guesses), line.is_in(note)
  claim every at in line.start + 1..line.name_start { not is_number_at(note, at) }
  claim every guess in guesses {
    if line.start < guess.scrap.start < line.name_start { guess.parcel is none }
  }

  (all, start) = (guesses.map(guess => guess.scrap), line.start)

  if line.name_start > start + 2 {
    word = note[start + 2..start + 6]
    prove line.name_start == start + 10
    scraps.small_word_fits_no_item(word)
    scraps.small_word_fits_no_item("of")
    scraps.word_is_one_scrap(note, all, start + 2, start + 6)
    scraps.word_is_one_scrap(note, all, start + 7, start + 9)
    prove every at, guess in guesses {
      if start < guess.scrap.start < line.name_start { guess.parcel is none }
    } by {
      prove guess.scrap.in_full is none
        and (guess.scrap.letters.bytes == word or guess.scrap.letters == "of")
    }
  }
}

pub proof fn scraps_are_in_note(note: [u8], guesses: [Guess]) {
  require is_reading(note, guesses)
  claim every guess in guesses { scraps.is_scrap_of(note, guess.scrap) }
  claim every j in 0..guesses.size {
    every i in 0..j { guesses[i].scrap.start < guesses[j].scrap.start }
  }
}

pub proof fn fitting_item_is_weighed_or_packed(
  note: [u8],
  guesses: [Guess],
  guess: Guess,
  item: Item,
) {
  require is_reading(note, guesses), guesses.has(guess)
  require is_trimmed_from(guess.scrap.letters, item.name), guess.parcel?.item != item
  claim if guess.scrap.in_full is some(other) {
    guess.scrap.letters == other.name and guess.parcel?.item == other
  } else if guess.scores.first_where(score => score.item == item) is some(loser) {
    guess.parcel?.item == guess.scores[0].item and guess.scores[0].beats(loser)
  } else {
    guesses.first_where(other => other.parcel?.item == item) is some(first)
      and (first.scrap.start < guess.scrap.start or first.scrap.in_full == item)
  }

  scraps_are_in_note(note, guesses)
  at = guesses.find(guess) else return
  prove has_best_item(note, guesses[..at], guesses[at])
  if guess.scrap.in_full is not none or guess.scores.any(score => score.item == item) { return }

  if note.find_bytes(item.name) is some(start) {
    all = guesses.map(other => other.scrap)
    scraps.name_is_one_scrap(note, all, start, item)
  }
}

// If a guess has no number, then the last one before it went to an earlier parcel.
pub proof fn missing_number_was_taken(note: [u8], guesses: [Guess], guess: Guess, place: Size) {
  require is_reading(note, guesses), guesses.has(guess), guess.number is none
  require place < guess.scrap.start, is_number_at(note, place)
  require every later in place + 1..guess.scrap.start { not is_number_at(note, later) }
  claim guesses.first_where(other => other.parcel is not none and other.number?.at == place)
      is some(taker)
    and taker.scrap.start < guess.scrap.start
    and taker.parcel is some(parcel)
    and note[place] == '0' + parcel.quantity

  at = guesses.find(guess) else return
  prove has_last_number(note, guesses[..at], guesses[at])
  next =
    guesses.find_where(other => other.parcel is not none and place < other.scrap.start) else return
  prove next < at and is_unused_number(note, guesses[..next], place)
}
