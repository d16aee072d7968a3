// Puts a day's review and supper, and a hint, into words.
import ./catalog { Item }
import ./hint { Advice }
import ./hut { Plate }
import ./orders { Party }
import ./review { Cause, Miscount, Outcome }
import ./storekeeper { Guess, Parcel, Score, habit_points }

// Returns the paragraphs that say why a line was misread, or none if it wasn't.
pub fn misreading(outcome: Outcome) -> List<Text> {
  cause = outcome.cause else return []
  why_item(outcome, cause)
    + outcome.miscounts.flat_map(miscount => why_line_quantity(outcome.party.dish, miscount))
}

fn why_item(outcome: Outcome, cause: Cause) -> List<Text> {
  (dish, letters) = (outcome.party.dish.name, outcome.letters)
  choices = outcome.guesses.flat_map(guess => choice(guess))
  match cause {
    :left_out => ["You dropped every letter of {dish}."]
    :ran_together => [
      "Your \"{letters}\" ran together with the letters beside it.",
      "He saw {outcome.guesses.map(guess => reading(guess)).join(", then ")}.",
    ] + choices
    :spelled_another => ["Your letters spell {letters} in full, so he had no doubt."]
    :outscored(winner, meant) => [contest(letters, winner, meant), points(winner), points(meant)]
    :already_packed(other) => [
      "He took \"{other.scrap.letters}\" for {dish}, and he never guesses at an item twice.",
    ] + choices
    :wrong_quantity => []
  }
}

// Says how he chose an item for this word, whatever was meant, or nothing if he passed over it.
fn choice(guess: Guess) -> List<Text> {
  letters = guess.scrap.letters
  if guess.scrap.in_full is not none {
    return ["\"{letters}\" is a name in full, so he had no doubt."]
  }

  match guess.scores {
    [] => []
    [only] => ["For \"{letters}\", {only.item.name} was the only item that he weighed."]
    [winner, next, ..] if winner.total() == next.total() => [
      contest(letters, winner, next),
      "Ties go by the alphabet.",
      points(winner),
      points(next),
    ]
    [winner, next, ..] => [contest(letters, winner, next), points(winner), points(next)]
  }
}

// If the line's dish came, the quantity is all that went wrong, so "it" can only be the line.
fn why_line_quantity(dish: Item, miscount: Miscount) -> List<Text> {
  is_dish = miscount.guess.parcel?.item == dish
  match miscount.cause {
    :no_number if is_dish => ["It had no number, so he packed the usual quantity."]
    :number_of(_) if is_dish => [
      "Its number was dropped, so he used one from an earlier line.",
      why_quantity(miscount),
    ]
    else => [why_quantity(miscount)]
  }
}

fn why_quantity(miscount: Miscount) -> Text {
  (letters, came) = (miscount.guess.scrap.letters, parcel_of(miscount.guess))
  (item, quantity) = (came.item.name, came.quantity)
  match miscount.cause {
    :no_number =>
      "He had no number for \"{letters}\", and {quantity} is the usual quantity of {item}."
    :number_taken(other) => "The {parcel_of(other).quantity} went to {reading(other)}, "
      + "so he packed the usual quantity of {item}."
    :number_of(owner) =>
      "He used the {possessive(owner.dish.name)} number, {quantity}, for \"{letters}\"."
  }
}

fn parcel_of(guess: Guess) -> Parcel { guess.parcel else panic("only a parcel has a quantity") }

fn possessive(name: Str) -> Text {
  if name.ends_with("s") { "{name}'" } else { "{name}'s" }
}

pub fn extra(miscount: Miscount) -> Text {
  "Some leftover letters made a word of their own: {reading(miscount.guess)}."
}

// Returns the paragraphs that say why leftover letters brought that item, and why that many.
pub fn extra_reasons(miscount: Miscount) -> List<Text> {
  choice(miscount.guess) + [why_quantity(miscount)]
}

// Returns what these guesses brought, such as "6 soup, 2 rice".
pub fn contents(guesses: [Guess]) -> Text {
  parcels = storekeeper.parcels(guesses)
  if parcels.is_empty() { return "nothing" }
  parcels.map(parcel => "{parcel.quantity} {parcel.item.name}").join(", ")
}

fn reading(guess: Guess) -> Text { "\"{guess.scrap.letters}\" ({contents([guess])})" }

fn contest(letters: Str, winner: Score, loser: Score) -> Text {
  (won, lost) = (winner.item.name, loser.item.name)
  if winner.total() > loser.total() { return "For \"{letters}\", {won} beat {lost} on points." }
  "For \"{letters}\" it was a tie, and {won} comes before {lost} in his catalog."
}

fn points(score: Score) -> Text {
  var text =
    "{score.item.name.pad_end(7)} {"{score.total()}".pad_start(2)} = {score.spelling} for spelling"
  if score.quantity > 0 { text.add(" + {score.quantity} for the quantity") }
  if score.habit == habit_points(:exact) {
    text.add(" + {score.habit} for a known abbreviation")
  } else if score.habit > 0 {
    text.add(" + {score.habit} for shortening a known abbreviation")
  }

  text
}

// Says what one party ate. `plates` may include other parties' plates.
pub fn supper(party: Party, plates: [Plate]) -> Text {
  own = plates.filter(plate => plate.party == party)
  as_booked = own.count(plate => plate.supper() is :as_booked)
  if as_booked == party.size {
    return "The {party.guests.name} had their {party.dish.name}."
  }

  var parts = List<Text>()
  if as_booked > 0 { parts.push("{as_booked} had {party.dish.name}") }
  for item in Item.all {
    made_do = own.count(plate => plate.supper() is :made_do and plate.food == item)
    if made_do > 0 { parts.push("{made_do} made do with {item.name}") }
  }

  hungry = own.count(plate => plate.supper() is :hungry)
  if hungry > 0 { parts.push("{hungry} went hungry") }
  "Of the {party.guests.name}, {parts.join(", ")}."
}

// Counts some stores, as in "4 beans, 1 rice".
pub fn stores(items: [Item]) -> Text { store_entries(items).join(", ") }

pub fn store_entries(items: [Item]) -> List<Text> {
  if items.is_empty() { return ["nothing"] }
  Item.all
    .filter(item => items.has(item))
    .map(item => "{items.count(other => other == item)} {item.name}")
}

// Each of these has to fit in one row of the writing page.
pub fn hint(advice: Advice, most_points: Int) -> Text {
  changed = "Changed {advice.changes.size.with_noun("character", "characters")}"
  match advice.hint {
    :already_works => "This note already works."
    :works(_) => "{changed}, for the nearest note that works. u undoes that."
    :next_best(_, points) =>
      "No note works. {changed}, for the next best: {points} of {most_points} points."
    :already_as_good(points) =>
      "No note works. Yours already scores {points} of {most_points}, as much as the next best."
    :already_better(points, next_best_points) =>
      "No note works. Yours scores {points} of {most_points}, "
        + "more than the next best's {next_best_points}."
  }
}

// What happens at the hut when this arrives.
pub table remark(item: Item) -> Str? {
  :beads  => "Somebody has started a necklace."
  :boots  => "The boots were boiled for an hour, to no effect."
  :cards  => "A game of rummy takes everyone's mind off supper."
  :chains => "The mule would like a word about the chains."
  :cord   => "Cord, it turns out, is not a kind of noodle."
  :oars   => "The nearest lake is a day's walk down."
  :paste  => "The wallpaper has never looked better."
  :pegs   => "At least the washing will stay on the line."
  :rope   => "The rope is high in fiber, but nobody is tempted."
  :soap   => "The guests have never been so clean."
  :straw  => "The mule, at least, dines well."
  else    => none
}

pub table verdict(percent: Int) -> Str {
  100     => "Every guest had the dish they booked. The storekeeper thinks you can read his mind."
  95..=99 => "You and the storekeeper have a language of your own. The hut is booked for years."
  85..=94 => "The guidebook calls the kitchen \"dependable, with the odd surprise\"."
  70..=84 => "The guidebook praises the view, and suggests bringing a sandwich."
  40..=69 => "The guidebook lists the hut under hardware."
  else    => "Word has spread, and the climbers now take the other ridge."
}
