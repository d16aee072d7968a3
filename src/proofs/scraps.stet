// Lemmas about the storekeeper's words, and what can be left of them.
part of scraps

pub proof fn name_is_letters(item: Item) {
  claim item.name.size >= 4 and every letter in item.name.bytes { letter is 'a'..='z' }
}

proof fn trimming_adds_nothing(letters: [u8], word: [u8]) {
  claim if is_trimmed_from(letters, word) {
    every letter in letters { word.has(letter) }
  }
}

proof fn word_is_letters(letters: [u8]) {
  require could_be_word(letters)
  claim every letter in letters { letter is 'a'..='z' }

  prove every word in vocabulary {
    every letter in word.bytes { letter is 'a'..='z' }
  }

  if vocabulary.first_where(word => is_trimmed_from(letters, word)) is some(word) {
    trimming_adds_nothing(letters, word)
  }
}
