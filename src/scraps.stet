// How the storekeeper splits a note into scraps, before he decides what each one means.
part proofs/scraps

import ./catalog { Item, Packing }

// The letters from `start` to `end` of a note, which he takes as one word. `in_full` is the item
// that they spell out, if there is one.
pub data Scrap { start: Size, end: Size, letters: Text, in_full: Item? = none }

// Every word that he expects to find in an order.
const vocabulary: List<Text> = Item.all.map(item => Text(item.name))
  + Packing.all.map(packing => Text(packing.name))
  + ["of", "and"]

// Whether dropping letters from `word` can leave `letters`. Its last letter is dropped or kept.
pub spec fn is_trimmed_from(letters: [u8], word: [u8]) -> Bool {
  if letters.is_empty() { return true }
  last = word.last() else return false
  rest = word[..word.size - 1]
  is_trimmed_from(letters, rest)
    or (letters.last() == last and is_trimmed_from(letters[..letters.size - 1], rest))
}

pub fn fits(letters: [u8], word: [u8]) -> Bool {
  claim result == is_trimmed_from(letters, word)

  var matched = 0
  for at, letter in word {
    invariant every size in 0..=letters.size {
      is_trimmed_from(letters[..size], word[..at]) == (size <= matched)
    }

    if matched < letters.size and letters[matched] == letter { matched += 1 }
  }

  matched == letters.size
}

fn is_written_at(note: [u8], at: Int, item: Item) -> Bool {
  0 <= at <= note.size and note[at..].starts_with(item.name)
}

// No name begins another, so at most one is written at any place.
fn name_at(note: [u8], at: Int) -> Item? {
  claim every item: Item { is_written_at(note, at, item) == (result == item) }
  claim every item: Item { appears_at(note, item.name, at) == (result == item) }
  claim (result is not none) == has_name_at(note, at)

  Item.all.first_where(item => is_written_at(note, at, item))
}

pub spec fn could_be_word(letters: [u8]) -> Bool {
  opaque
  any word in vocabulary { is_trimmed_from(letters, word) }
}

pub spec fn has_name_at(note: [u8], at: Int) -> Bool {
  any item: Item { appears_at(note, item.name, at) }
}

// A scrap is a name in full, or else it goes on until a name begins or it couldn't be one word.
pub spec fn is_scrap_of(note: [u8], scrap: Scrap) -> Bool {
  (start, end) = (scrap.start, scrap.end)
  if not (start < end <= note.size and scrap.letters.bytes == note[start..end]) { return false }
  if any at in start..end { note[at] is not 'a'..='z' } { return false }
  if scrap.in_full is some(item) { return scrap.letters == item.name }
  if any at in start..end { has_name_at(note, at) } { return false }
  if not could_be_word(note[start..end]) { return false }
  end == note.size or has_name_at(note, end) or not could_be_word(note[start..end + 1])
}

// Only a name in full may begin inside an earlier scrap.
pub spec fn Scrap.follows(self, earlier: Scrap) -> Bool {
  earlier.start < @start and (earlier.end <= @start or @in_full is not none)
}

// The scraps are in order, and miss no name in full and no letter that could be part of a word.
pub spec fn is_split(note: [u8], scraps: [Scrap]) -> Bool {
  (every scrap in scraps { is_scrap_of(note, scrap) })
    and (every j in 0..scraps.size {
      every i in 0..j { scraps[j].follows(scraps[i]) }
    })
    and (every at in 0..note.size { is_covered(note, at, scraps) })
}

pub spec fn is_covered(note: [u8], at: Int, scraps: [Scrap]) -> Bool {
  if has_name_at(note, at) {
    return any scrap in scraps { scrap.start == at }
  }

  if not (0 <= at < note.size and could_be_word(note[at..at + 1])) { return true }
  any scrap in scraps { scrap.start <= at < scrap.end }
}

// Returns the scraps in the order that they start. A name in full is always a scrap, even if it
// shares letters with another, as in "peasoup".
pub fn split(note: Str) -> List<Scrap> {
  claim every item: Item {
    if note.contains(item.name) { result.any(scrap => scrap.in_full == item) }
  }

  claim is_split(note, result)

  var scraps = List<Scrap>(), read_to = 0
  for start in 0..note.size {
    invariant every at in 0..start {
      every item: Item {
        if is_written_at(note, at, item) { scraps.any(scrap => scrap.in_full == item) }
      }
    }

    invariant every scrap in scraps { is_scrap_of(note, scrap) }
    invariant every scrap in scraps { scrap.start < start and scrap.end <= read_to }
    invariant read_to == 0 or any scrap in scraps { scrap.end == read_to }

    invariant every at in 0..start { is_covered(note, at, scraps) }

    if name_at(note, start) is some(item) {
      end = start + item.name.size
      scraps.push(Scrap { start, end, letters: item.name, in_full: item })
      read_to = max(read_to, end)
    } else if start >= read_to and shortened_word_at(note, start) is some(scrap) {
      read_to = scrap.end
      scraps.push(scrap)
    }
  }

  scraps
}

// He reads on for as long as the letters could be one word, but never into a name in full.
fn shortened_word_at(note: [u8], start: Size) -> Scrap? {
  proved require start < note.size and not has_name_at(note, start)
  claim (result is not none) == could_be_word(note[start..start + 1])
  claim if result is some(scrap) {
    scrap.start == start and scrap.in_full is none and is_scrap_of(note, scrap)
  }

  var end = start
  while end < note.size
      and name_at(note, end) is none
      and vocabulary.any(word => fits(note[start..end + 1], word)) {
    end += 1
  }

  if end == start { return none }
  proof word_is_letters(note[start..end])
  Scrap { start, end, letters: note[start..end].utf8_lossy() }
}

// Splits letters that more may follow. Returns the scraps that are settled whatever follows, and
// where the first of the others starts. Splitting can begin afresh from there.
pub fn split_unfinished(letters: Str) -> (List<Scrap>, Size) {
  // A name in full may yet turn out to begin here, and cut short the scrap that it's in.
  var name_start = 0
  while not Item.all.any(item => item.name.starts_with(letters[name_start..])) { name_start += 1 }

  all = split(letters)
  unsettled = all.find_last_where(scrap => scrap.start <= name_start) else return ([], 0)
  (copy all[..unsettled], all[unsettled].start)
}
