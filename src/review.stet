// Compares what the storekeeper read with what the player meant, and finds why they differ.
import ./draft { Draft }
import ./orders { Line, Party }
import ./storekeeper { Guess, Parcel, Score }

// Why a line didn't bring what it asked for.
pub type Cause =
  | left_out
  | ran_together
  | spelled_another
  | outscored(winner: Score, meant: Score)
  | already_packed(by: Guess)
  | number_dropped
  | number_taken(by: Guess)
  | number_of_another_line

// How one line of the order fared. `letters` is what the note had of its name, `guesses` is what he
// made of those, and `cause` is none if he understood.
pub data Outcome { party: Party, letters: Text, guesses: List<Guess>, cause: Cause? }

// `extras` are the guesses that brought a parcel and that no outcome accounts for.
pub data Review { outcomes: List<Outcome>, extras: List<Guess> }

pub fn review(draft: Draft, guesses: [Guess]) -> Review {
  // Each line either has a cause, or brought exactly what it asked for.
  claim result.outcomes.size == draft.order.lines.size
  claim every at, line in draft.order.lines { is_accounted_for(line, result.outcomes[at], guesses) }

  // Each parcel is reported, under a line or as an extra.
  claim every guess in guesses {
    guess.parcel is none
      or result.extras.has(guess)
      or result.outcomes.any(outcome => outcome.guesses.has(guess))
  }

  outcomes = draft.order.lines.map(line => outcome(draft, line, guesses))
  extras = guesses.filter(guess => {
    guess.parcel is not none and not outcomes.any(outcome => outcome.guesses.has(guess))
  })

  Review { outcomes, extras }
}

spec fn is_accounted_for(line: Line, outcome: Outcome, all: [Guess]) -> Bool {
  if outcome.party != line.party { return false }
  if outcome.cause is not none { return true }
  outcome.guesses.size == 1
    and all.has(outcome.guesses[0])
    and outcome.guesses[0].parcel is some(parcel)
    and parcel.item == line.party.dish
    and parcel.quantity == line.party.size
}

fn outcome(draft: Draft, line: Line, all: [Guess]) -> Outcome {
  claim is_accounted_for(line, result, all)

  party = line.party
  letters = draft.kept_between(line.name_start, line.name_end)
  sources = draft.sources()
  guesses = all.filter(guess => {
    sources[guess.scrap.start..guess.scrap.end].any(at => line.name_start <= at < line.name_end)
  })

  right = guesses.first_where(guess => guess.parcel?.item == party.dish)
    else return Outcome { party, letters, guesses, cause: wrong_item(line, letters, guesses, all) }

  if right.parcel == Parcel { item: party.dish, quantity: party.size } {
    return Outcome { party, letters, guesses: [right], cause: none }
  }

  Outcome { party, letters, guesses: [right], cause: wrong_quantity(draft, line, right, all) }
}

fn wrong_item(line: Line, letters: Str, guesses: [Guess], all: [Guess]) -> Cause {
  if letters.is_empty() { return :left_out }
  [guess] = guesses else return :ran_together
  if guess.scrap.letters != letters { return :ran_together }
  if guess.scrap.in_full is not none { return :spelled_another }

  dish = line.party.dish
  if guess.scores.first_where(score => score.item == dish) is some(meant) {
    return :outscored(guess.scores[0], meant)
  }

  other = all.first_where(other => other.parcel?.item == dish)
    else panic("he weighs every item that fits, unless he has packed it")
  :already_packed(other)
}

fn wrong_quantity(draft: Draft, line: Line, guess: Guess, all: [Guess]) -> Cause {
  if guess.number is not none { return :number_of_another_line }
  if not draft.kept[line.start] { return :number_dropped }

  number_at = draft.kept[..line.start].count(is_kept => is_kept)
  other = all.first_where(other => other.parcel is not none and other.number?.at == number_at)
    else panic("a number carries over until a parcel uses it")
  :number_taken(other)
}
