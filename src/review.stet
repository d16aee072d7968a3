// Compares what the storekeeper read with what the player meant, and finds why they differ.
part review_rules, proofs/review

import ./draft {
  Draft, kept_of, kept_character_is_in_note, kept_size_is_count, nothing_moves, stretch_is_in_note,
}
import ./orders { Line, Party }
import ./scraps { is_trimmed_from }
import ./storekeeper { Guess, Parcel, Score, has_last_number, is_reading }

// Why a line didn't bring what it asked for.
pub type Cause =
  | left_out
  | ran_together
  | spelled_another
  | outscored(winner: Score, meant: Score)
  | already_packed(by: Guess)
  | wrong_quantity

// Where a parcel's quantity came from. With no number, it's the item's usual one.
pub type QuantityCause = no_number | number_taken(by: Guess) | number_of(owner: Party)

// A parcel whose quantity isn't its line's, or that has no line.
pub data Miscount { guess: Guess, cause: QuantityCause }

// How one line of the order fared. `letters` is what the note had of its name, `guesses` is what he
// made of those, and `cause` is none if he understood. `miscounts` has each of those guesses that
// brought another quantity, of whatever item.
pub data Outcome {
  party: Party,
  letters: Text,
  guesses: List<Guess>,
  cause: Cause?,
  miscounts: List<Miscount> = [],
}

// `extras` are the parcels that no outcome accounts for.
pub data Review { outcomes: List<Outcome>, extras: List<Miscount> }

pub fn review(draft: Draft, guesses: [Guess]) -> Review {
  proved require is_reading(draft.note_bytes(), guesses)

  // A panic here would lose the player's season.
  claim never panics

  // Each line has a true cause, unless it brought exactly what it asked for, and then it has none.
  claim result.outcomes.size == draft.order.lines.size
  claim every at, line in draft.order.lines { result.outcomes[at].is_true(draft, line, guesses) }

  // Each parcel under a line has that line's quantity, or else a true cause for the one it has.
  claim every at, line in draft.order.lines {
    result.outcomes[at].explains_quantities(draft, line, guesses)
  }

  // A line is never said to have brought nothing if any of its letters brought what it asked for.
  claim every at, line in draft.order.lines {
    if came_by_own_letters(draft, line, guesses) {
      any guess in result.outcomes[at].guesses { guess.parcel is not none }
    }
  }

  // A line that's kept whole brings what it asks for, however the others are trimmed.
  claim every at, line in draft.order.lines {
    if is_kept_whole(draft, line) { result.outcomes[at].cause is none }
  }

  // Each parcel is reported, under a line or as an extra.
  claim every guess in guesses {
    guess.parcel is none
      or result.extras.any(extra => extra.guess == guess)
      or result.outcomes.any(outcome => outcome.guesses.has(guess))
  }

  // An extra is a real parcel that isn't under any line, and the cause of its quantity is true.
  claim every extra in result.extras {
    guesses.has(extra.guess)
      and extra.guess.parcel is not none
      and not result.outcomes.any(outcome => outcome.guesses.has(extra.guess))
      and extra.cause.is_source(draft, extra.guess)
  }

  outcomes = draft.order.lines.map(line => outcome(draft, line, guesses))
  leftovers = guesses.filter(guess => {
    guess.parcel is not none and not outcomes.any(outcome => outcome.guesses.has(guess))
  })

  extras = leftovers.map(guess => Miscount { guess, cause: quantity_source(draft, guess, guesses) })
  Review { outcomes, extras }
}

fn outcome(draft: Draft, line: Line, all: [Guess]) -> Outcome {
  proved require is_reading(draft.note_bytes(), all) and line.is_written_in(draft.order.text)
  claim never panics
  claim result.is_true(draft, line, all)
  claim result.explains_quantities(draft, line, all)
  claim if is_kept_whole(draft, line) { result.cause is none } by {
    whole_line_brings_its_parcel(draft, line, all)
  }

  party = line.party
  letters = draft.kept_between(line.name_start, line.name_end)
  guesses = guesses_between(draft, line.name_start, line.name_end, all)

  // If its name brought nothing, a line may get through by other letters, such as the s of "tins".
  candidates = if guesses.all(guess => guess.parcel is none) {
    guesses_between(draft, line.start, line.end, all)
  } else {
    guesses
  }

  ordered = Parcel { item: party.dish, quantity: party.size }
  if candidates.first_where(guess => guess.parcel == ordered) is some(right) {
    return Outcome { party, letters, guesses: [right], cause: none }
  }

  if guesses.first_where(guess => guess.parcel?.item == party.dish) is some(guess) {
    miscounts = miscounts_among(draft, line, [guess], all)
    return Outcome { party, letters, guesses: [guess], cause: :wrong_quantity, miscounts }
  }

  miscounts = miscounts_among(draft, line, guesses, all)
  Outcome { party, letters, guesses, cause: wrong_item(draft, line, guesses, all), miscounts }
}

// Returns the guesses that were made from any letter in this stretch of the order.
fn guesses_between(draft: Draft, start: Size, end: Size, all: [Guess]) -> List<Guess> {
  proved require is_reading(draft.note_bytes(), all) and start <= end <= draft.kept.size
  claim never panics
  claim result == all.filter(guess => reads_between(draft, start, end, guess))

  sources = draft.sources()
  spec from = draft.place_in_note(start)
  spec to = draft.place_in_note(end)
  prove every place, at in sources { (start <= at < end) == (from <= place < to) } by {
    nothing_moves(draft, at, start)
    nothing_moves(draft, at, end)
  }

  prove every guess in all {
    sources[guess.scrap.start..guess.scrap.end].any(at => start <= at < end)
      == reads_between(draft, start, end, guess)
  } by {
    if reads_between(draft, start, end, guess) {
      prove start
        <= sources[guess.scrap.start..guess.scrap.end][max(from - guess.scrap.start, 0)]
        < end
    }
  }

  all.filter(guess => sources[guess.scrap.start..guess.scrap.end].any(at => start <= at < end))
}

fn wrong_item(draft: Draft, line: Line, guesses: [Guess], all: [Guess]) -> Cause {
  proved require is_reading(draft.note_bytes(), all) and line.is_written_in(draft.order.text)
  proved require guesses == own_guesses(draft, line, all)
  proved require every guess in guesses { guess.parcel?.item != line.party.dish }
  claim never panics
  claim result.explains_item(draft, line, guesses, all)

  proof name_is_read_alone(draft, line, all)
  letters = draft.kept_between(line.name_start, line.name_end)
  if letters.is_empty() { return :left_out }
  [guess] = guesses else return :ran_together
  if guess.scrap.letters != letters { return :ran_together }

  dish = line.party.dish
  proof storekeeper.fitting_item_is_weighed_or_packed(draft.note_bytes(), all, guess, dish)
  if guess.scrap.in_full is not none { return :spelled_another }
  if guess.scores.first_where(score => score.item == dish) is some(meant) {
    return :outscored(guess.scores[0], meant)
  }

  other = all.first_where(other => other.parcel?.item == dish)
    else panic("he weighs every item that fits, unless he has packed it")
  :already_packed(other)
}

fn miscounts_among(draft: Draft, line: Line, guesses: [Guess], all: [Guess]) -> List<Miscount> {
  proved require is_reading(draft.note_bytes(), all) and line.is_written_in(draft.order.text)
  proved require every guess in guesses { all.has(guess) and reads_name(draft, line, guess) }
  claim never panics
  claim are_miscounts_of(draft, line, guesses, result, all)

  guesses
    .filter(guess => guess.parcel is some(parcel) and parcel.quantity != line.party.size)
    .map(guess => Miscount { guess, cause: wrong_quantity(draft, line, guess, all) })
}

fn wrong_quantity(draft: Draft, line: Line, guess: Guess, all: [Guess]) -> QuantityCause {
  proved require is_reading(draft.note_bytes(), all) and line.is_written_in(draft.order.text)
  proved require all.has(guess) and reads_name(draft, line, guess)
  proved require guess.parcel is some(parcel) and parcel.quantity != line.party.size
  claim never panics
  claim result.explains_quantity(draft, line, guess, all)

  proof wrong_number_is_an_earlier_lines(draft, line, guess, all)
  if not draft.kept[line.start] { return quantity_source(draft, guess, all) }

  number_at = draft.kept[..line.start].count(is_kept => is_kept)
  proof kept_size_is_count(draft.order.text, draft.kept, 0, line.start)
  proof number_is_before_guess(draft, line, guess, all)
  proof storekeeper.missing_number_was_taken(draft.note_bytes(), all, guess, number_at)
  other = all.first_where(other => other.parcel is not none and other.number?.at == number_at)
    else panic("a number carries over until a parcel uses it")
  :number_taken(other)
}

fn quantity_source(draft: Draft, guess: Guess, all: [Guess]) -> QuantityCause {
  proved require is_reading(draft.note_bytes(), all) and all.has(guess) and guess.parcel is not none
  claim never panics
  claim result.is_source(draft, guess)

  number = guess.number else return :no_number
  source = draft.sources()[number.at]
  proof kept_character_is_in_note(draft, source)
  owner = draft.order.lines.first_where(line => line.start == source)
    else panic("each number begins a line")
  :number_of(owner.party)
}
