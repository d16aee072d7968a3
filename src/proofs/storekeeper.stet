// Lemmas about any reading of a note.
part of storekeeper

pub proof fn whole_line_is_understood(note: [u8], guesses: [Guess], line: WholeLine) {
  require is_reading(note, guesses), line.is_in(note)
  claim line.is_understood(guesses)

  (all, item) = (guesses.map(guess => guess.scrap), line.parcel.item)
  end = line.name_start + item.name.size
  scraps.name_is_one_scrap(note, all, line.name_start, item)
  small_words_bring_nothing(note, guesses, line)
  if all.find_where(scrap => scrap.start == line.name_start) is some(at) {
    guess = guesses[at]
    prove guess.scrap.in_full == item and guess.scrap.end == end
    prove has_best_item(note, guesses[..at], guess) and has_last_number(note, guesses[..at], guess)
    prove every before in 0..at { all[at].follows(all[before]) }
    prove is_unused_number(note, guesses[..at], line.start)
    prove guess.number?.at == line.start
    prove guess.parcel == line.parcel
    prove every other_at, other in guesses {
      other_at == at or other.parcel is none or not (line.start < other.scrap.end <= end)
    } by {
      prove all[other_at] == other.scrap and scraps.is_scrap_of(note, other.scrap)
      prove other_at == at or other.scrap.start != line.name_start
      prove not (other.scrap.start <= line.start < other.scrap.end)
    }
  }
}

proof fn small_words_bring_nothing(note: [u8], guesses: [Guess], line: WholeLine) {
  require is_reading(note, guesses), line.is_in(note)
  claim every at in line.start + 1..line.name_start { not is_number_at(note, at) }
  claim every guess in guesses {
    if line.start < guess.scrap.start < line.name_start { guess.parcel is none }
  }

  (all, start) = (guesses.map(guess => guess.scrap), line.start)
  prove every at, guess in guesses {
    all[at] == guess.scrap and scraps.is_scrap_of(note, guess.scrap)
  }

  if line.name_start > start + 2 {
    word = note[start + 2..start + 6]
    prove line.name_start == start + 10
    prove note[start + 1] == ' ' and note[start + 6] == ' ' and note[start + 9] == ' '
    prove note[start + 7..start + 9] == "of"
    prove any packing: Packing { word == packing.name }
    scraps.small_word_fits_no_item(word)
    scraps.small_word_fits_no_item("of")
    scraps.word_is_one_scrap(note, all, start + 2, start + 6)
    scraps.word_is_one_scrap(note, all, start + 7, start + 9)
    prove every at, guess in guesses {
      if start < guess.scrap.start < line.name_start { guess.parcel is none }
    } by {
      prove guess.scrap.in_full is none
        and (guess.scrap.letters.bytes == word or guess.scrap.letters == "of")
      prove has_best_item(note, guesses[..at], guess)
      if guess.scores.first() is some(best) {
        prove not is_trimmed_from(guess.scrap.letters, best.item.name)
      }
    }
  }
}

pub proof fn scraps_are_in_note(note: [u8], guesses: [Guess]) {
  require is_reading(note, guesses)
  claim every guess in guesses { scraps.is_scrap_of(note, guess.scrap) }
  claim every j in 0..guesses.size {
    every i in 0..j { guesses[i].scrap.start < guesses[j].scrap.start }
  }

  all = guesses.map(guess => guess.scrap)
  prove every at, guess in guesses { all[at] == guess.scrap }
}

pub proof fn fitting_item_is_weighed_or_packed(
  note: [u8],
  guesses: [Guess],
  guess: Guess,
  item: Item,
) {
  require is_reading(note, guesses), guesses.has(guess)
  require is_trimmed_from(guess.scrap.letters, item.name), guess.parcel?.item != item
  claim if guess.scrap.in_full is some(other) {
    guess.scrap.letters == other.name and guess.parcel?.item == other
  } else if guess.scores.first_where(score => score.item == item) is some(loser) {
    guess.parcel?.item == guess.scores[0].item and guess.scores[0].beats(loser)
  } else {
    guesses.first_where(other => other.parcel?.item == item) is some(first)
      and (first.scrap.start < guess.scrap.start or first.scrap.in_full == item)
  }

  scraps_are_in_note(note, guesses)
  at = guesses.find(guess) else return
  prove has_best_item(note, guesses[..at], guesses[at])
  if guess.scrap.in_full is not none or guess.scores.any(score => score.item == item) { return }

  prove is_packed(note, guesses[..at], item)
  if note.find_bytes(item.name) is some(start) {
    all = guesses.map(other => other.scrap)
    scraps.name_is_one_scrap(note, all, start, item)
    if all.find_where(scrap => scrap.start == start) is some(named) {
      prove has_best_item(note, guesses[..named], guesses[named])
      prove guesses[named].parcel?.item == item
    }
  }

  prove any other in guesses { other.parcel?.item == item }
  if guesses.find_where(other => other.parcel?.item == item) is some(first) {
    prove has_best_item(note, guesses[..first], guesses[first])
    prove first < at or guesses[first].scrap.in_full == item
  }
}

// If a guess has no number, then the last one before it went to an earlier parcel.
pub proof fn missing_number_was_taken(note: [u8], guesses: [Guess], guess: Guess, place: Size) {
  require is_reading(note, guesses), guesses.has(guess), guess.number is none
  require place < guess.scrap.start, is_number_at(note, place)
  require every later in place + 1..guess.scrap.start { not is_number_at(note, later) }
  claim guesses.first_where(other => other.parcel is not none and other.number?.at == place)
      is some(taker)
    and taker.scrap.start < guess.scrap.start
    and taker.parcel is some(parcel)
    and note[place] == '0' + parcel.quantity

  scraps_are_in_note(note, guesses)
  at = guesses.find(guess) else return
  prove has_last_number(note, guesses[..at], guesses[at])
  prove not is_unused_number(note, guesses[..at], place)
  next =
    guesses.find_where(other => other.parcel is not none and place < other.scrap.start) else return
  prove next < at and is_unused_number(note, guesses[..next], place)
  prove has_last_number(note, guesses[..next], guesses[next])
  prove guesses[next].number?.at == place
  first =
    guesses.find_where(other => other.parcel is not none and other.number?.at == place) else return
  prove first <= next and has_last_number(note, guesses[..first], guesses[first])
}
