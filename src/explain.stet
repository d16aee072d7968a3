// Puts the reasons for a misreading into words.
import ./catalog { Item }
import ./review { Cause, Miscount, Outcome }
import ./storekeeper { Guess, Parcel, Score, habit_points }
import ./words/goods

// Returns the paragraphs that say why a line was misread, or none if it wasn't.
pub fn misreading(outcome: Outcome) -> List<Text> {
  cause = outcome.cause else return []
  why_item(outcome, cause)
    + outcome.miscounts.flat_map(miscount => why_line_quantity(outcome.party.dish, miscount))
}

fn why_item(outcome: Outcome, cause: Cause) -> List<Text> {
  (dish, letters) = (outcome.party.dish.name, outcome.letters)
  choices = outcome.guesses.flat_map(guess => choice(guess))
  match cause {
    :left_out => ["You dropped every letter of {dish}."]
    :ran_together => [
      "Your \"{letters}\" ran together with the letters beside it.",
      "He saw {outcome.guesses.map(guess => reading(guess)).join(", then ")}.",
    ] + choices
    :spelled_another => ["Your letters spell {letters} in full, so he had no doubt."]
    :outscored(winner, meant) => [contest(letters, winner, meant), points(winner), points(meant)]
    :already_packed(other) => [
      "He took \"{other.scrap.letters}\" for {dish}, and he never guesses at an item twice.",
    ] + choices
    :wrong_quantity => []
  }
}

// Says how he chose an item for this word, whatever was meant, or nothing if he passed over it.
fn choice(guess: Guess) -> List<Text> {
  letters = guess.scrap.letters
  if guess.scrap.in_full is not none {
    return ["\"{letters}\" is a name in full, so he had no doubt."]
  }

  match guess.scores {
    [] => []
    [only] => ["For \"{letters}\", {only.item.name} was the only item that he weighed."]
    [winner, next, ..] if winner.total() == next.total() => [
      contest(letters, winner, next),
      "Ties go by the alphabet.",
      points(winner),
      points(next),
    ]
    [winner, next, ..] => [contest(letters, winner, next), points(winner), points(next)]
  }
}

// If the line's dish came, the quantity is all that went wrong, so "it" can only be the line.
fn why_line_quantity(dish: Item, miscount: Miscount) -> List<Text> {
  is_dish = miscount.guess.parcel?.item == dish
  match miscount.cause {
    :no_number if is_dish => ["It had no number, so he packed the usual quantity."]
    :number_of(_) if is_dish => [
      "Its number was dropped, so he used one from an earlier line.",
      why_quantity(miscount),
    ]
    else => [why_quantity(miscount)]
  }
}

fn why_quantity(miscount: Miscount) -> Text {
  (letters, came) = (miscount.guess.scrap.letters, parcel_of(miscount.guess))
  (item, quantity) = (came.item.name, came.quantity)
  match miscount.cause {
    :no_number =>
      "He had no number for \"{letters}\", and {quantity} is the usual quantity of {item}."
    :number_taken(other) => "The {parcel_of(other).quantity} went to {reading(other)}, "
      + "so he packed the usual quantity of {item}."
    :number_of(owner) =>
      "He used the {possessive(owner.dish.name)} number, {quantity}, for \"{letters}\"."
  }
}

fn parcel_of(guess: Guess) -> Parcel { guess.parcel else panic("only a parcel has a quantity") }

fn possessive(name: Str) -> Text {
  if name.ends_with("s") { "{name}'" } else { "{name}'s" }
}

pub fn extra(miscount: Miscount) -> Text {
  "Some leftover letters made a word of their own: {reading(miscount.guess)}."
}

// Returns the paragraphs that say why leftover letters brought that item, and why that many.
pub fn extra_reasons(miscount: Miscount) -> List<Text> {
  choice(miscount.guess) + [why_quantity(miscount)]
}

fn reading(guess: Guess) -> Text { "\"{guess.scrap.letters}\" ({goods.packed([guess])})" }

fn contest(letters: Str, winner: Score, loser: Score) -> Text {
  (won, lost) = (winner.item.name, loser.item.name)
  if winner.total() > loser.total() { return "For \"{letters}\", {won} beat {lost} on points." }
  "For \"{letters}\" it was a tie, and {won} comes before {lost} in his catalog."
}

fn points(score: Score) -> Text {
  var text =
    "{score.item.name.pad_end(7)} {"{score.total()}".pad_start(2)} = {score.spelling} for spelling"
  if score.quantity > 0 { text.add(" + {score.quantity} for the quantity") }
  if score.habit == habit_points(:exact) {
    text.add(" + {score.habit} for a known abbreviation")
  } else if score.habit > 0 {
    text.add(" + {score.habit} for shortening a known abbreviation")
  }

  text
}
