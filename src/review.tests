import random
import ./catalog { Item, Quantity }
import ./helpers
import ./orders { Food, Order }
import ./storekeeper { Storekeeper }

fn review_of(bookings: [(Quantity, Food)], trimmed: Str) -> Review {
  draft = helpers.draft_of(bookings, trimmed)
  review(draft, Storekeeper.new().read(draft.note()))
}

fn causes(bookings: [(Quantity, Food)], trimmed: Str) -> List<Cause?> {
  review_of(bookings, trimmed).outcomes.map(outcome => outcome.cause)
}

test "a line that's understood has no cause" {
  expect causes([(6, :soup), (5, :rice)], "6.........s..p...............r.c.") == [none, none]
}

test "a wrong item is traced to its cause" {
  expect causes([(3, :soup)], "3.........s..p")
    is [some(:outscored(Score { item: :soap, .. }, Score { item: :soup, .. }))]
  expect causes([(3, :pears)], "3.........pea.s") == [:spelled_another]
  expect causes([(3, :soup)], "..............") == [:left_out]
  expect causes([(4, :peas), (6, :soup)], "4.........p..................s...")
    == [none, :ran_together]
  expect causes([(6, :stew), (6, :soup)], "6.........s........6.........s..p")
    is [some(:outscored(_, _)), some(:already_packed(_))]
}

fn quantity_causes(bookings: [(Quantity, Food)], trimmed: Str) -> List<QuantityCause> {
  outcomes = review_of(bookings, trimmed).outcomes
  outcomes.flat_map(outcome => outcome.miscounts.map(miscount => miscount.cause))
}

test "a wrong quantity is traced to its cause" {
  expect causes([(2, :soup)], "..........soup") == [:wrong_quantity]
  expect quantity_causes([(2, :soup)], "..........soup") == [:no_number]
  expect causes([(2, :soup)], "2 t.......soup") == [:wrong_quantity]
  expect quantity_causes([(2, :soup)], "2 t.......soup") is [:number_taken(_)]

  trimmed = "3............................soup"
  expect causes([(3, :rice), (2, :soup)], trimmed) == [:left_out, :wrong_quantity]
  expect quantity_causes([(3, :rice), (2, :soup)], trimmed)
    is [:number_of(Party { dish: :rice, .. })]
}

test "a wrong item's quantity has a cause, unless it's the line's quantity" {
  expect quantity_causes([(2, :soup)], "..........s..p") == [:no_number]
  expect quantity_causes([(2, :soup)], "2 t...... s..p") is [:number_taken(_)]
  expect quantity_causes([(3, :soup)], "3.........s..p").is_empty()
  expect quantity_causes([(3, :soup)], "..........s..p").is_empty()
}

test "a parcel that comes from stray letters is an extra" {
  extras = review_of([(2, :soup)], "..t...... soup").extras
  expect extras.map(extra => extra.guess.scrap.letters) == ["t"] and extras[0].cause is :no_number
}

test "a line whose other letters bring just what it asked for isn't called a misreading" {
  found = review_of([(6, :soup)], "6....s........")
  expect found.outcomes[0].cause is none and found.extras.is_empty()
  expect causes([(3, :soup)], "3....s........") == [:left_out]
}

test "a line's other letters count if those of its name brought nothing" {
  // The b of "bags" brings the bread, so he passes over "brd".
  found = review_of([(7, :bread)], "7 b...... br..d")
  expect found.outcomes[0].cause is none and found.extras.is_empty()

  // Here "sp" brings soap, and that still needs its reason.
  expect causes([(6, :soup)], "6 ...s... s..p") is [some(:already_packed(_))]
}

// Checks the outcome's cause against the draft and the parcels.
fn expect_true_cause(draft: Draft, line: Line, outcome: Outcome, all: [Guess]) {
  (dish, sources) = (line.party.dish, draft.sources())
  cause = outcome.cause else {
    expect storekeeper.parcels(outcome.guesses)
      == [Parcel { item: dish, quantity: line.party.size }]
    return
  }

  match cause {
    :left_out => expect not draft.kept[line.name_start..line.name_end].has(true)
    :ran_together => expect outcome.guesses.any(guess => {
      sources[guess.scrap.start] < line.name_start or sources[guess.scrap.end - 1] >= line.name_end
    })
    :spelled_another => expect Item.from_name(outcome.letters) is some(other) and other != dish
    :outscored(winner, meant) => {
      expect outcome.guesses[0].parcel?.item == winner.item and meant.item == dish
      expect (-winner.total(), winner.item.name) < (-meant.total(), dish.name)
    }
    :already_packed(other) => {
      expect other.parcel?.item == dish and not outcome.guesses.has(other) and all.has(other)
    }
    :wrong_quantity =>
      expect outcome.guesses[0].parcel?.item == dish and outcome.miscounts.size == 1
  }

  for miscount in outcome.miscounts { expect_true_miscount(draft, line, miscount) }
}

fn expect_true_miscount(draft: Draft, line: Line, miscount: Miscount) {
  sources = draft.sources()
  match miscount.cause {
    :no_number => expect not draft.kept[line.start] and miscount.guess.number is none
    :number_taken(other) => {
      expect other.number is some(number) and sources[number.at] == line.start
      expect other.parcel?.quantity == line.party.size
    }
    :number_of(owner) => {
      number = miscount.guess.number else panic("he used no number")
      expect owner != line.party
      expect draft.order.lines.any(
        other => other.party == owner and other.start == sources[number.at]
      )
    }
  }
}

test "whatever is dropped, each difference has a true cause" (seed: Int) {
  var rng = random.new(seed), reader = Storekeeper.new()
  for parties in orders.book_season(seed, 10) {
    var draft = Draft(Order(parties))
    if rng.below(2) == 0 { draft.drop_repeated_words() }
    share = rng.float()
    for at in 0..draft.kept.size {
      if rng.chance(share) { draft.drop(at, at + 1) }
    }

    guesses = reader.read(draft.note())
    reader.remember(guesses)
    found = review(draft, guesses)
    for at, line in draft.order.lines {
      expect_true_cause(draft, line, found.outcomes[at], guesses)
    }

    if found.extras.is_empty() and found.outcomes.all(outcome => outcome.cause is none) {
      expect storekeeper.parcels(guesses)
        == parties.map(party => Parcel { item: party.dish, quantity: party.size })
    }
  }
}

test "a whole line is understood, however the others are trimmed" (seed: Int) {
  var rng = random.new(seed), reader = Storekeeper.new()
  for parties in orders.book_season(seed, 10) {
    var draft = Draft(Order(parties))
    row = rng.below(parties.size)
    (line, share) = (draft.order.lines[row], rng.float())
    for at in 0..draft.kept.size {
      if not (line.start <= at < line.name_end) and rng.chance(share) { draft.drop(at, at + 1) }
    }

    guesses = reader.read(draft.note())
    reader.remember(guesses)
    expect review(draft, guesses).outcomes[row].cause is none
  }
}
