// Why a whole line is understood, whatever is around it.
part of storekeeper

pub proof fn whole_line_is_understood(note: [u8], guesses: [Guess], line: WholeLine) {
  require is_reading(note, guesses), line.is_in(note)
  claim line.is_understood(guesses)

  (all, item) = (guesses.map(guess => guess.scrap), line.parcel.item)
  end = line.name_start + item.name.size
  scraps.name_is_one_scrap(note, all, line.name_start, item)
  small_words_bring_nothing(note, guesses, line)
  if all.find_where(scrap => scrap.start == line.name_start) is some(at) {
    guess = guesses[at]
    prove guess.scrap.in_full == item and guess.scrap.end == end
    prove has_best_item(note, guesses[..at], guess) and has_last_number(note, guesses[..at], guess)
    prove every before in 0..at { all[at].follows(all[before]) }
    prove is_unused_number(note, guesses[..at], line.start)
    prove guess.number?.at == line.start
    prove guess.parcel == line.parcel
    prove every other_at, other in guesses {
      other_at == at or other.parcel is none or not (line.start < other.scrap.end <= end)
    } by {
      prove all[other_at] == other.scrap and scraps.is_scrap_of(note, other.scrap)
      prove other_at == at or other.scrap.start != line.name_start
      prove not (other.scrap.start <= line.start < other.scrap.end)
    }
  }
}

proof fn small_words_bring_nothing(note: [u8], guesses: [Guess], line: WholeLine) {
  require is_reading(note, guesses), line.is_in(note)
  claim every at in line.start + 1..line.name_start { not is_number_at(note, at) }
  claim every guess in guesses {
    if line.start < guess.scrap.start < line.name_start { guess.parcel is none }
  }

  (all, start) = (guesses.map(guess => guess.scrap), line.start)
  prove every at, guess in guesses {
    all[at] == guess.scrap and scraps.is_scrap_of(note, guess.scrap)
  }

  if line.name_start > start + 2 {
    word = note[start + 2..start + 6]
    prove line.name_start == start + 10
    prove note[start + 1] == ' ' and note[start + 6] == ' ' and note[start + 9] == ' '
    prove note[start + 7..start + 9] == "of"
    prove any packing: Packing { word == packing.name }
    scraps.small_word_fits_no_item(word)
    scraps.small_word_fits_no_item("of")
    scraps.word_is_one_scrap(note, all, start + 2, start + 6)
    scraps.word_is_one_scrap(note, all, start + 7, start + 9)
    prove every at, guess in guesses {
      if start < guess.scrap.start < line.name_start { guess.parcel is none }
    } by {
      prove guess.scrap.in_full is none
        and (guess.scrap.letters.bytes == word or guess.scrap.letters == "of")
      prove has_best_item(note, guesses[..at], guess)
      if guess.scores.first() is some(best) {
        prove not is_trimmed_from(guess.scrap.letters, best.item.name)
      }
    }
  }
}
