// How the storekeeper splits a note into scraps, before he decides what each one means.
import ./catalog { Item, Packing }

// The letters from `start` to `end` of a note, which he takes as one word. `in_full` is the item
// that they spell out, if there is one.
pub data Scrap { start: Size, end: Size, letters: Text, in_full: Item? = none }

// Every word that he expects to find in an order.
const vocabulary: List<Text> = Item.all.map(item => Text(item.name))
  + Packing.all.map(packing => Text(packing.name))
  + ["of", "and"]

// Whether dropping letters from `word` can leave `letters`.
pub fn fits(letters: [u8], word: [u8]) -> Bool {
  var matched = 0
  for letter in word {
    if matched < letters.size and letters[matched] == letter { matched += 1 }
  }

  matched == letters.size
}

fn is_written_at(note: [u8], at: Int, item: Item) -> Bool {
  0 <= at <= note.size and note[at..].starts_with(item.name)
}

// No name begins another, so at most one is written at any place.
fn name_at(note: [u8], at: Int) -> Item? {
  claim every item: Item { is_written_at(note, at, item) == (result == item) }

  Item.all.first_where(item => is_written_at(note, at, item))
}

// Returns the scraps in the order that they start. A name in full is always a scrap, even if it
// shares letters with another, as in "peasoup".
pub fn split(note: Str) -> List<Scrap> {
  claim every item: Item {
    if note.contains(item.name) { result.any(scrap => scrap.in_full == item) }
  }

  var scraps = List<Scrap>(), read_to = 0
  for start in 0..note.size {
    invariant every at in 0..start {
      every item: Item {
        if is_written_at(note, at, item) { scraps.any(scrap => scrap.in_full == item) }
      }
    }

    if name_at(note, start) is some(item) {
      end = start + item.name.size
      scraps.push(Scrap { start, end, letters: item.name, in_full: item })
      read_to = max(read_to, end)
    } else if start >= read_to and shortened_word_at(note, start) is some(scrap) {
      read_to = scrap.end
      scraps.push(scrap)
    }
  }

  scraps
}

// He reads on for as long as the letters could be one word, but never into a name in full.
fn shortened_word_at(note: [u8], start: Size) -> Scrap? {
  var end = start
  while end < note.size
      and name_at(note, end) is none
      and vocabulary.any(word => fits(note[start..end + 1], word)) {
    end += 1
  }

  if end == start { return none }
  Scrap { start, end, letters: note[start..end].utf8_lossy() }
}
