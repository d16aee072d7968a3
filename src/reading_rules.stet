// The rules by which the storekeeper reads, as the claims state them. None of this is ever run.
part of storekeeper

// Whether some storekeeper could have read the note in this way, whatever he remembers.
pub spec fn is_reading(note: [u8], guesses: [Guess]) -> Bool {
  scraps.is_split(note, guesses.map(guess => guess.scrap))
    and (every at, guess in guesses { has_best_item(note, guesses[..at], guess) })
    and (every at, guess in guesses { has_last_number(note, guesses[..at], guess) })
}

// He takes a name in full as it stands. Otherwise he weighs just the items that fit and aren't
// packed, and packs the one that beats the rest.
pub spec fn has_best_item(note: [u8], earlier: [Guess], guess: Guess) -> Bool {
  opaque
  if guess.scrap.in_full is some(item) { return guess.parcel?.item == item }
  guess.parcel?.item == guess.scores.first()?.item
    and is_ranked(guess.scores)
    and every item: Item {
      guess.scores.any(score => score.item == item)
        == (is_trimmed_from(guess.scrap.letters, item.name) and not is_packed(note, earlier, item))
    }
}

// Each score beats all those after it, so the second is the next best.
pub spec fn is_ranked(scores: [Score]) -> Bool {
  every j in 0..scores.size {
    every i in 0..j { scores[i].beats(scores[j]) }
  }
}

// A name in full counts as packed from the start, wherever it is in the note.
pub spec fn is_packed(note: [u8], earlier: [Guess], item: Item) -> Bool {
  note.contains(item.name) or any guess in earlier { guess.parcel?.item == item }
}

// A tie goes to the item that comes first in the catalog.
pub spec fn Score.beats(self, other: Score) -> Bool {
  lead = (@spelling + @quantity + @habit) - (other.spelling + other.quantity + other.habit)
  lead > 0 or (lead == 0 and Int(@item) < Int(other.item))
}

// He uses the last number before the scrap, unless a parcel has had that one.
pub spec fn has_last_number(note: [u8], earlier: [Guess], guess: Guess) -> Bool {
  opaque
  start = guess.scrap.start
  number = guess.number else return every at in 0..start { not is_unused_number(note, earlier, at) }
  number.at < start
    and is_unused_number(note, earlier, number.at)
    and note[number.at] == '0' + number.value
    and (guess.parcel is none or guess.parcel?.quantity == number.value)
    and every at in number.at + 1..start { not is_number_at(note, at) }
}

pub spec fn is_number_at(note: [u8], at: Int) -> Bool {
  0 <= at < note.size and note[at] is '1'..='9'
}

pub spec fn is_unused_number(note: [u8], earlier: [Guess], at: Int) -> Bool {
  is_number_at(note, at)
    and every guess in earlier { guess.parcel is none or guess.scrap.start <= at }
}

// With no number, he packs the usual quantity.
pub spec fn Storekeeper.has_right_quantity(self, guess: Guess) -> Bool {
  parcel = guess.parcel else return true
  parcel.quantity == (guess.number?.value else @usual(parcel.item))
}

pub spec fn Storekeeper.has_right_points(self, guess: Guess) -> Bool {
  every score in guess.scores { @is_right_score(score, guess.scrap.letters, guess.number) }
}

// These figures are the help page's, and deliberately not the code's constants. A missing first
// letter costs 1 as any other does, and then 2 more.
spec fn Storekeeper.is_right_score(self, score: Score, letters: Str, number: Number?) -> Bool {
  opaque
  (item, name) = (score.item, score.item.name.bytes)
  spelling = 10
    - (name.size - letters.size)
    - if letters.bytes.first() == name.first() { 0 } else { 2 }
  is_one_off = number is some(written) and (written.value - @usual(item)).abs() == 1
  quantity = if number?.value == @usual(item) { 3 } else if is_one_off { 1 } else { 0 }
  shortens_known = any known, meaning in @abbreviations {
    meaning == item and is_trimmed_from(letters, known)
  }

  habit = if @abbreviations.get(letters) == item { 4 } else if shortens_known { 2 } else { 0 }
  score.spelling == spelling and score.quantity == quantity and score.habit == habit
}

spec fn quantities_seen(history: [Parcel], item: Item) -> [Quantity] {
  [item.usual] + history.filter(parcel => parcel.item == item).map(parcel => parcel.quantity)
}

spec fn is_commonest(seen: [Quantity], quantity: Quantity) -> Bool {
  any at in 0..seen.size { seen[at] == quantity and is_latest_commonest(seen, at) }
}

spec fn is_latest_commonest(seen: [Quantity], at: Int) -> Bool {
  quantity = seen.get(at) else return false
  every other_at, other in seen {
    times(seen, other) < times(seen, quantity)
      or (times(seen, other) == times(seen, quantity) and other_at <= at)
  }
}

spec fn times(seen: [Quantity], quantity: Quantity) -> Int {
  seen.count(other => other == quantity)
}

// The item that these letters were last taken to be short for.
spec fn last_meaning(guesses: [Guess], letters: Str) -> Item? {
  guess = guesses.last() else return none
  if guess.scrap.letters == letters
      and guess.scrap.in_full is none
      and guess.parcel is some(parcel) {
    return parcel.item
  }

  last_meaning(guesses[..guesses.size - 1], letters)
}

// A number at `start` and a name in full, as in "6 tins of soup", "6 soup" or "6soup".
pub data WholeLine { start: Size, name_start: Size, parcel: Parcel }

pub spec fn WholeLine.is_in(self, note: [u8]) -> Bool {
  if not (@start < @name_start and appears_at(note, @parcel.item.name, @name_start)) {
    return false
  }

  note[@start] == '0' + @parcel.quantity and may_join_number_to_name(note[@start + 1..@name_start])
}

pub spec fn may_join_number_to_name(between: [u8]) -> Bool {
  between == "" or between == " " or any packing: Packing { between == " {packing.name} of " }
}

// Its name brings its parcel, and no other scrap that ends in the line brings one. A second name
// may still begin there, as in "4 peasoup".
pub spec fn WholeLine.is_understood(self, guesses: [Guess]) -> Bool {
  end = @name_start + @parcel.item.name.size
  any at, guess in guesses {
    guess.parcel == @parcel
      and guess.scrap.start == @name_start
      and guess.scrap.end == end
      and every other_at, other in guesses {
        other_at == at or other.parcel is none or not (@start < other.scrap.end <= end)
      }
  }
}
