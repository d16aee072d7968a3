// Takes each sentence of a reason literally, and checks it against the note and what was packed.
import random
import ./catalog { Item }
import ./draft { Draft }
import ./explain
import ./helpers
import ./orders { Line }
import ./scraps { fits }
import ./season { Season, allowances }
import ./storekeeper { Guess, Parcel, Storekeeper }

// One line of a note that has been sent. `reader` is the storekeeper as he was before he read it.
type Facts { reader: Storekeeper, draft: Draft, line: Line, guesses: List<Guess> }

fn Facts.letters(self) -> Text { @draft.kept_between(@line.name_start, @line.name_end) }

fn Facts.is_in_name(self, place: Size) -> Bool {
  @line.name_start <= @draft.sources()[place] < @line.name_end
}

fn Facts.words_from_name(self) -> List<Guess> {
  sources = @draft.sources()
  @guesses.filter(guess => {
    sources[guess.scrap.start..guess.scrap.end].any(at => @line.name_start <= at < @line.name_end)
  })
}

fn seen(guess: Guess) -> Text {
  parcel = guess.parcel else return "\"{guess.scrap.letters}\" (nothing)"
  "\"{guess.scrap.letters}\" ({parcel.quantity} {parcel.item.name})"
}

fn Facts.truths_about_letters(self) -> List<Text> {
  (dish, letters, words) = (@line.party.dish, @letters(), @words_from_name())
  var truths: List<Text> = ["He saw {words.map(word => seen(word)).join(", then ")}."]
  if letters.is_empty() { truths.push("You dropped every letter of {dish.name}.") }
  if Item.from_name(letters) is not none {
    truths.push("Your letters spell {letters} in full, so he had no doubt.")
  }

  if words.any(word => not (@is_in_name(word.scrap.start) and @is_in_name(word.scrap.end - 1))) {
    truths.push("Your \"{letters}\" ran together with the letters beside it.")
  }

  for other in @guesses.filter(guess => guess.parcel?.item == dish and not words.has(guess)) {
    truths.push(
      "He took \"{other.scrap.letters}\" for {dish.name}, and he never guesses at an item twice."
    )
  }

  truths
}

fn Facts.truths_about_number(self, word: Guess) -> List<Text> {
  (dish, sources) = (@line.party.dish, @draft.sources())
  was_dropped = not @draft.kept[@line.start]
  var truths = List<Text>()
  if was_dropped and word.number is some(number) and sources[number.at] < @line.start {
    truths.push("Its number was dropped, so he used one from an earlier line.")
  }

  if word.parcel != (Parcel { item: dish, quantity: @reader.usual(dish) }) { return truths }
  if was_dropped {
    truths.push("It had no number, so he packed the usual quantity.")
  }

  for other in @guesses.filter(guess => guess.parcel is not none and guess != word) {
    if other.number is some(number) and sources[number.at] == @line.start {
      truths.push(
        "The {number.value} went to {seen(other)}, so he packed the usual quantity of {dish.name}."
      )
    }
  }

  truths
}

fn Facts.truths_about_points(self, word: Guess) -> List<Text> {
  (letters, dish) = (word.scrap.letters, @line.party.dish.name)
  best = word.scores.first_where(score => score.item == word.parcel?.item) else return []
  meant = word.scores.first_where(score => score.item.name == dish) else return []
  won = best.item.name
  var truths = List<Text>()
  if best.total() > meant.total() {
    truths.push("For \"{letters}\", {won} beat {dish} on points.")
  } else if best.total() == meant.total() and won < dish {
    truths.push("For \"{letters}\" it was a tie, and {won} comes before {dish} in his catalog.")
  }

  for score in [best, meant] {
    known = @reader.abbreviations_for(score.item)
    var sum = "{score.item.name} {score.total()} = {score.spelling} for spelling"
    if score.quantity != 0 { sum.add(" + {score.quantity} for the quantity") }
    if known.has(letters) {
      sum.add(" + 4 for a known abbreviation")
    } else if known.any(abbreviation => fits(letters, abbreviation)) {
      sum.add(" + 2 for shortening a known abbreviation")
    }

    truths.push(sum)
  }

  truths
}

// Every sentence that could truly be said of this line.
fn Facts.truths(self) -> List<Text> {
  @truths_about_letters()
    + @words_from_name().flat_map(word => @truths_about_number(word) + @truths_about_points(word))
}

test "whatever is sent, each sentence of a reason is true" (seed: Int) {
  var season = Season(seed), rng = random.new(seed)
  for at, allowance in allowances {
    reader = copy season.storekeeper
    draft = helpers.random_draft(edit rng, season.order(), allowance)
    expect season.send(draft)

    day = season.days[at]
    for row, line in draft.order.lines {
      truths = Facts { reader, draft, line, guesses: day.guesses }.truths()
      for sentence in explain.misreading(day.review.outcomes[row]) {
        expect truths.has(sentence.words().list().join(" "))
      }
    }
  }
}
