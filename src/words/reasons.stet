// Puts into words the causes that review.stet finds. Each reason says why he packed that item, and
// then why that many, wherever either is wrong.
import ../catalog { Item }
import ../review { Cause, Miscount, Outcome }
import ../storekeeper { Guess, Parcel, Score, habit_points }
import ./goods

// Returns the paragraphs that say why a line was misread, or none if it wasn't.
pub fn for_line(outcome: Outcome) -> List<Text> {
  cause = outcome.cause else return []
  why_line_item(outcome, cause)
    + outcome.miscounts.flat_map(miscount => why_line_quantity(outcome.party.dish, miscount))
}

// Returns the heading of a parcel that no line asked for.
pub fn leftovers_heading(miscount: Miscount) -> Text {
  "Some leftover letters made a word of their own: {word_and_parcel(miscount.guess)}."
}

// Returns the paragraphs that say why leftover letters brought that item, and why that many.
pub fn for_leftovers(miscount: Miscount) -> List<Text> {
  why_item(miscount.guess) + [why_quantity(miscount)]
}

// Says why the line's dish didn't come, or nothing if it did.
fn why_line_item(outcome: Outcome, cause: Cause) -> List<Text> {
  (dish, letters) = (outcome.party.dish.name, outcome.letters)
  how_he_chose = outcome.guesses.flat_map(guess => why_item(guess))
  match cause {
    :left_out => ["You dropped every letter of {dish}."]
    :ran_together => [
      "Your \"{letters}\" ran together with the letters beside it.",
      "He saw {outcome.guesses.map(guess => word_and_parcel(guess)).join(", then ")}.",
    ] + how_he_chose
    :spelled_another => ["Your letters spell {letters} in full, so he had no doubt."]
    :outscored(winner, meant) => [
      who_won(letters, winner, meant),
      sum_of_points(winner),
      sum_of_points(meant),
    ]
    :already_packed(other) => [
      "He took \"{other.scrap.letters}\" for {dish}, and he never guesses at an item twice.",
    ] + how_he_chose
    :wrong_quantity => []
  }
}

// Says how he chose an item for this word, whatever was meant, or nothing if he passed over it.
fn why_item(guess: Guess) -> List<Text> {
  letters = guess.scrap.letters
  if guess.scrap.in_full is not none {
    return ["\"{letters}\" is a name in full, so he had no doubt."]
  }

  match guess.scores {
    [] => []
    [only] => ["For \"{letters}\", {only.item.name} was the only item that he weighed."]
    [winner, next, ..] if winner.total() == next.total() => [
      who_won(letters, winner, next),
      "Ties go by the alphabet.",
      sum_of_points(winner),
      sum_of_points(next),
    ]
    [winner, next, ..] => [
      who_won(letters, winner, next),
      sum_of_points(winner),
      sum_of_points(next),
    ]
  }
}

// Says which of two items he took these letters for.
fn who_won(letters: Str, winner: Score, loser: Score) -> Text {
  (won, lost) = (winner.item.name, loser.item.name)
  if winner.total() > loser.total() { return "For \"{letters}\", {won} beat {lost} on points." }
  "For \"{letters}\" it was a tie, and {won} comes before {lost} in his catalog."
}

// Returns a row such as "soap    11 = 8 for spelling + 3 for the quantity".
fn sum_of_points(score: Score) -> Text {
  var text =
    "{score.item.name.pad_end(7)} {"{score.total()}".pad_start(2)} = {score.spelling} for spelling"
  if score.quantity > 0 { text.add(" + {score.quantity} for the quantity") }
  if score.habit == habit_points(:exact) {
    text.add(" + {score.habit} for a known abbreviation")
  } else if score.habit > 0 {
    text.add(" + {score.habit} for shortening a known abbreviation")
  }

  text
}

// If the line's dish came, the quantity is all that went wrong, so "it" can only be the line.
fn why_line_quantity(dish: Item, miscount: Miscount) -> List<Text> {
  is_dish = miscount.guess.parcel?.item == dish
  match miscount.cause {
    :no_number if is_dish => ["It had no number, so he packed the usual quantity."]
    :number_of(_) if is_dish => [
      "Its number was dropped, so he used one from an earlier line.",
      why_quantity(miscount),
    ]
    else => [why_quantity(miscount)]
  }
}

// Says where a parcel's number came from, whatever was meant.
fn why_quantity(miscount: Miscount) -> Text {
  (letters, came) = (miscount.guess.scrap.letters, parcel_of(miscount.guess))
  (item, quantity) = (came.item.name, came.quantity)
  match miscount.cause {
    :no_number =>
      "He had no number for \"{letters}\", and {quantity} is the usual quantity of {item}."
    :number_taken(other) => "The {parcel_of(other).quantity} went to {word_and_parcel(other)}, "
      + "so he packed the usual quantity of {item}."
    :number_of(owner) =>
      "He used the {possessive(owner.dish.name)} number, {quantity}, for \"{letters}\"."
  }
}

// Returns his word and what it brought, such as `"sp" (3 soap)`.
fn word_and_parcel(guess: Guess) -> Text { "\"{guess.scrap.letters}\" ({goods.packed([guess])})" }

fn parcel_of(guess: Guess) -> Parcel { guess.parcel else panic("only a parcel has a quantity") }

fn possessive(name: Str) -> Text {
  if name.ends_with("s") { "{name}'" } else { "{name}'s" }
}
