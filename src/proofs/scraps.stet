// Lemmas about the storekeeper's words, and what can be left of them.
part of scraps

pub proof fn name_is_letters(item: Item) {
  claim item.name.size >= 4 and every letter in item.name.bytes { letter is 'a'..='z' }
}

proof fn trimming_adds_nothing(letters: [u8], word: [u8]) {
  claim if is_trimmed_from(letters, word) {
    every letter in letters { word.has(letter) }
  }
}

proof fn word_is_letters(letters: [u8]) {
  require could_be_word(letters)
  claim every letter in letters { letter is 'a'..='z' }

  if vocabulary.first_where(word => is_trimmed_from(letters, word)) is some(word) {
    trimming_adds_nothing(letters, word)
  }
}

// The build works these out from the catalog, so a new item that breaks one fails the proofs.
const no_name_is_part_of_another: Bool = Item.all.all(item => {
  Item.all.all(other => other == item or not other.name.contains(item.name))
})

const no_name_is_left_without_both_ends: Bool = Item.all.all(item => {
  Item.all.all(other => {
    not fits(other.name, item.name.bytes[1..])
      and not fits(other.name, item.name.bytes[..item.name.size - 1])
  })
})

const no_small_word_fits_an_item: Bool = Item.all.all(item => {
  not fits("of", item.name) and Packing.all.all(packing => not fits(packing.name, item.name))
})

pub proof fn part_is_trimmed_too(letters: [u8], word: [u8], start: Int, end: Int) {
  require is_trimmed_from(letters, word), 0 <= start <= end <= letters.size
  claim is_trimmed_from(letters[start..end], word)
  decreases word.size

  if start == end { return }
  rest = word[..word.size - 1]
  if is_trimmed_from(letters, rest) {
    part_is_trimmed_too(letters, rest, start, end)
  } else {
    part_is_trimmed_too(letters[..letters.size - 1], rest, start, min(end, letters.size - 1))
  }
}

pub proof fn part_could_be_word(letters: [u8], start: Int, end: Int) {
  require could_be_word(letters), 0 <= start <= end <= letters.size
  claim could_be_word(letters[start..end])

  if vocabulary.first_where(word => is_trimmed_from(letters, word)) is some(word) {
    part_is_trimmed_too(letters, word, start, end)
  }
}

pub proof fn small_word_fits_no_item(word: [u8]) {
  require word == "of" or any packing: Packing { word == packing.name }
  claim could_be_word(word)
  claim every item: Item { not is_trimmed_from(word, item.name) }
  claim every at in 0..word.size { not has_name_at(word, at) }

  prove no_small_word_fits_an_item
}

// A name in full has a scrap, and no other scrap is wholly inside it.
pub proof fn name_is_one_scrap(note: [u8], scraps: [Scrap], start: Int, item: Item) {
  require is_split(note, scraps), appears_at(note, item.name, start)

  spec end = start + item.name.size
  claim any scrap in scraps { scrap.start == start }
  claim every scrap in scraps {
    if scrap.start == start { scrap.in_full == item and scrap.end == end }
  }

  claim every scrap in scraps {
    if start < scrap.start { end < scrap.end }
  }

  name_is_letters(item)
  prove has_name_at(note, start) and is_covered(note, start, scraps)

  prove every scrap in scraps {
    if start < scrap.start { end < scrap.end }
  } by {
    if scrap.in_full is some(other) { names_are_not_nested(note, item, start, other, scrap.start) }
  }
}

proof fn names_are_not_nested(note: [u8], outer: Item, outer_at: Int, inner: Item, inner_at: Int) {
  require appears_at(note, outer.name, outer_at), appears_at(note, inner.name, inner_at)
  claim if outer_at <= inner_at and inner_at + inner.name.size <= outer_at + outer.name.size {
    inner == outer
  }

  prove no_name_is_part_of_another
}

// A word that has a space on each side, and no name inside it, is read as it stands.
pub proof fn word_is_one_scrap(note: [u8], scraps: [Scrap], start: Int, end: Int) {
  require is_split(note, scraps), 0 < start < end < note.size
  require note[start - 1] == ' ' and note[end] == ' ' and could_be_word(note[start..end])
  require every at in 0..end - start { not has_name_at(note[start..end], at) }
  claim every scrap in scraps {
    if start <= scrap.start < end {
      scrap.start == start and scrap.end == end and scrap.in_full is none
    }
  }

  uncrossed_word_is_one_scrap(note, scraps, start, end)
  prove every scrap in scraps {
    if start <= scrap.start < end { scrap.in_full is none }
  } by {
    if scrap.in_full is some(item) { prove appears_at(note[start..end], item.name, 0) }
  }
}

// Whether the scrap has letters on both sides of this place.
pub spec fn Scrap.crosses(self, at: Int) -> Bool { @start < at < @end }

// Letters that could be one word are one scrap, unless a scrap crosses one of their ends.
pub proof fn uncrossed_word_is_one_scrap(note: [u8], scraps: [Scrap], start: Int, end: Int) {
  require is_split(note, scraps), 0 <= start < end <= note.size, could_be_word(note[start..end])
  require every scrap in scraps { not scrap.crosses(start) and not scrap.crosses(end) }
  require every at in 0..end - start {
    every item: Item {
      if appears_at(note[start..end], item.name, at) { item.name.size == end - start }
    }
  }

  claim any scrap in scraps { scrap.start == start }
  claim every scrap in scraps {
    if start <= scrap.start < end { scrap.start == start and scrap.end == end }
  }

  word = note[start..end]
  prove every scrap in scraps {
    if start <= scrap.start < end and scrap.in_full is not none {
      scrap.start == start and scrap.end == end
    }
  } by {
    if scrap.in_full is some(item) { prove appears_at(word, item.name, scrap.start - start) }
  }

  part_could_be_word(word, 0, 1)
  prove every scrap in scraps {
    if scrap.start == start { scrap.end == end }
  } by {
    if scrap.end < end { part_could_be_word(word, 0, scrap.end + 1 - start) }
  }
}

proof fn ends_can_go(letters: [u8], word: [u8]) {
  require is_trimmed_from(letters, word), letters.size > 0
  claim word.size > 0 and is_trimmed_from(letters[1..], word[1..])
  claim is_trimmed_from(letters[..letters.size - 1], word[..word.size - 1])
  decreases word.size

  rest = word[..word.size - 1]
  if is_trimmed_from(letters, rest) {
    ends_can_go(letters, rest)
  } else if letters.size > 1 {
    ends_can_go(letters[..letters.size - 1], rest)
  }
}

// What's left of a name may be another name, as "peas" is of "pears", but never a name and more.
pub proof fn trimmed_name_is_a_word(letters: [u8], item: Item) {
  require is_trimmed_from(letters, item.name)
  claim could_be_word(letters)
  claim every at in 0..letters.size {
    every other: Item {
      if appears_at(letters, other.name, at) { other.name.size == letters.size }
    }
  } by {
    prove no_name_is_left_without_both_ends
    prove letters[at..at + other.name.size] == other.name
    ends_can_go(letters, item.name)
    (name, end) = (item.name.bytes, at + other.name.size)
    if at > 0 {
      part_is_trimmed_too(letters[1..], name[1..], at - 1, end - 1)
    }

    if end < letters.size {
      part_is_trimmed_too(letters[..letters.size - 1], name[..name.size - 1], at, end)
    }
  }

  prove any known in vocabulary { known == item.name }
}
