// What it means for an outcome to be true, as the claims state it. None of this is ever run.
part of review

// Whether the guess was made from any letter that was kept of this stretch of the order.
spec fn reads_between(draft: Draft, start: Int, end: Int, guess: Guess) -> Bool {
  max(guess.scrap.start, draft.place_in_note(start))
    < min(guess.scrap.end, draft.place_in_note(end))
}

spec fn reads_name(draft: Draft, line: Line, guess: Guess) -> Bool {
  reads_between(draft, line.name_start, line.name_end, guess)
}

spec fn own_guesses(draft: Draft, line: Line, all: [Guess]) -> [Guess] {
  all.filter(guess => reads_name(draft, line, guess))
}

// Whether any letter of the line, in its name or not, helped to bring just what it asked for.
spec fn came_by_own_letters(draft: Draft, line: Line, all: [Guess]) -> Bool {
  ordered = Parcel { item: line.party.dish, quantity: line.party.size }
  any guess in all {
    guess.parcel == ordered and reads_between(draft, line.start, line.end, guess)
  }
}

spec fn kept_of_name(draft: Draft, line: Line) -> [u8] {
  kept_of(draft.order.text.bytes, draft.kept, line.name_start, line.name_end)
}

// Its number and its name are kept, and between them either everything, one space or nothing.
spec fn is_kept_whole(draft: Draft, line: Line) -> Bool {
  between = kept_of(draft.order.text.bytes, draft.kept, line.start + 1, line.name_start)
  draft.kept.get(line.start) == true
    and kept_of_name(draft, line) == line.party.dish.name
    and storekeeper.may_join_number_to_name(between)
}

spec fn Outcome.is_true(self, draft: Draft, line: Line, all: [Guess]) -> Bool {
  if @party != line.party or @letters.bytes != kept_of_name(draft, line) { return false }

  ordered = Parcel { item: line.party.dish, quantity: line.party.size }
  own = own_guesses(draft, line, all)
  name_brought_nothing = every guess in own { guess.parcel is none }
  if name_brought_nothing and came_by_own_letters(draft, line, all) {
    return @cause is none and @guesses is [guess] and all.has(guess) and guess.parcel == ordered
  }

  if every guess in own { guess.parcel?.item != line.party.dish } {
    return @guesses == own and @cause is some(cause) and cause.explains_item(draft, line, own, all)
  }

  [guess] = @guesses else return false
  if not (own.has(guess) and guess.parcel?.item == line.party.dish) { return false }
  cause = @cause else return guess.parcel == ordered
  cause is :wrong_quantity and every other in own { other.parcel != ordered }
}

spec fn Outcome.explains_quantities(self, draft: Draft, line: Line, all: [Guess]) -> Bool {
  are_miscounts_of(draft, line, @guesses, @miscounts, all)
}

// Whether these are just the guesses that brought another quantity, each with a true cause.
spec fn are_miscounts_of(
  draft: Draft,
  line: Line,
  guesses: [Guess],
  miscounts: [Miscount],
  all: [Guess],
) -> Bool {
  miscounts.map(miscount => miscount.guess) == guesses.filter(
    guess => guess.parcel is some(parcel) and parcel.quantity != line.party.size
  )
    and every miscount in miscounts {
      miscount.cause.explains_quantity(draft, line, miscount.guess, all)
    }
}

// Whether the guess was made from letters of the name and letters beside it.
spec fn runs_past_name(draft: Draft, line: Line, guess: Guess) -> Bool {
  guess.scrap.crosses(draft.place_in_note(line.name_start))
    or guess.scrap.crosses(draft.place_in_note(line.name_end))
}

// Whether this is why none of the line's `own` guesses brought its dish.
spec fn Cause.explains_item(self, draft: Draft, line: Line, own: [Guess], all: [Guess]) -> Bool {
  (dish, letters) = (line.party.dish, kept_of_name(draft, line))
  if letters.is_empty() { return self is :left_out }
  if any guess in own { runs_past_name(draft, line, guess) } { return self is :ran_together }

  [guess] = own else return false
  if guess.scrap.letters.bytes != letters { return false }
  if guess.scrap.in_full is some(other) {
    return self is :spelled_another and letters == other.name and guess.parcel?.item == other
  }

  match self {
    :outscored(winner, meant) => guess.scores.has(winner)
      and guess.scores.has(meant)
      and guess.parcel?.item == winner.item
      and meant.item == dish
      and winner.beats(meant)
    :already_packed(other) => all.has(other)
      and other.parcel?.item == dish
      and (other.scrap.start < guess.scrap.start or other.scrap.in_full == dish)
    else => false
  }
}

// Whether this is why the guess brought another quantity than the line's.
spec fn QuantityCause.explains_quantity(
  self,
  draft: Draft,
  line: Line,
  guess: Guess,
  all: [Guess],
) -> Bool {
  was_sent = draft.kept.get(line.start) == true
  match self {
    :no_number => not was_sent and guess.number is none
    :number_taken(other) => guess.number is none
      and all.has(other)
      and other.scrap.start < guess.scrap.start
      and used_number_of(draft, line, other)
    :number_of(owner) => not was_sent and any earlier in draft.order.lines {
      earlier.party == owner
        and earlier.start < line.start
        and used_number_of(draft, earlier, guess)
    }
  }
}

// Whether this is where the guess's quantity came from, whatever was meant.
spec fn QuantityCause.is_source(self, draft: Draft, guess: Guess) -> Bool {
  match self {
    :no_number => guess.number is none
    :number_taken(_) => false
    :number_of(owner) => any line in draft.order.lines {
      line.party == owner and used_number_of(draft, line, guess)
    }
  }
}

// Whether the line's number was sent, and gave this guess's parcel its quantity.
spec fn used_number_of(draft: Draft, line: Line, guess: Guess) -> Bool {
  draft.kept.get(line.start) == true
    and guess.number is some(number)
    and number.at == draft.place_in_note(line.start)
    and guess.parcel?.quantity == line.party.size
}
