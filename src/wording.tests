// Takes each sentence of a reason literally, and checks it against the note and what was packed.
import random
import ./catalog { Item }
import ./draft { Draft }
import ./helpers
import ./orders { Line }
import ./scraps { fits }
import ./season { Season, plain_allowances }
import ./storekeeper { Guess, Parcel, Score, Storekeeper }
import ./words/reasons

// One line of a note that has been sent. `reader` is the storekeeper as he was before he read it.
pub data Facts { reader: Storekeeper, draft: Draft, line: Line, guesses: List<Guess> }

fn Facts.letters(self) -> Text { @draft.kept_between(@line.name_start, @line.name_end) }

fn Facts.is_in_name(self, place: Size) -> Bool {
  @line.name_start <= @draft.sources()[place] < @line.name_end
}

fn Facts.words_from_name(self) -> List<Guess> {
  sources = @draft.sources()
  @guesses.filter(guess => {
    sources[guess.scrap.start..guess.scrap.end].any(at => @line.name_start <= at < @line.name_end)
  })
}

fn Facts.ran_together(self) -> Bool {
  @words_from_name().any(word => {
    not (@is_in_name(word.scrap.start) and @is_in_name(word.scrap.end - 1))
  })
}

fn seen(guess: Guess) -> Text {
  parcel = guess.parcel else return "\"{guess.scrap.letters}\" (nothing)"
  "\"{guess.scrap.letters}\" ({parcel.quantity} {parcel.item.name})"
}

fn Facts.truths_about_letters(self) -> List<Text> {
  (dish, letters, words) = (@line.party.dish, @letters(), @words_from_name())
  var truths: List<Text> = ["He saw {words.map(word => seen(word)).join(", then ")}."]
  if letters.is_empty() { truths.push("You dropped every letter of {dish.name}.") }
  if Item.from_name(letters) is not none {
    truths.push("Your letters spell {letters} in full, so he had no doubt.")
  }

  if @ran_together() {
    truths.push("Your \"{letters}\" ran together with the letters beside it.")
  }

  for other in @guesses.filter(guess => guess.parcel?.item == dish and not words.has(guess)) {
    truths.push(
      "He took \"{other.scrap.letters}\" for {dish.name}, and he never guesses at an item twice."
    )
  }

  truths
}

fn Facts.truths_about_number(self, word: Guess) -> List<Text> {
  (dish, sources) = (@line.party.dish, @draft.sources())
  was_dropped = not @draft.kept[@line.start]
  var truths = List<Text>()
  if was_dropped and word.number is some(number) and sources[number.at] < @line.start {
    truths.push("Its number was dropped, so he used one from an earlier line.")
  }

  if word.parcel != (Parcel { item: dish, quantity: @reader.usual(dish) }) { return truths }
  if was_dropped {
    truths.push("It had no number, so he packed the usual quantity.")
  }

  for other in @guesses.filter(guess => guess.parcel is not none and guess != word) {
    if other.number is some(number) and sources[number.at] == @line.start {
      truths.push(
        "The {number.value} went to {seen(other)}, so he packed the usual quantity of {dish.name}."
      )
    }
  }

  truths
}

fn Facts.truths_about_points(self, word: Guess) -> List<Text> {
  meant = word.scores.first_where(score => score.item == @line.party.dish) else return []
  comparison(@reader, word, meant)
}

// How the item that came fared against another that he weighed.
fn comparison(reader: Storekeeper, word: Guess, rival: Score) -> List<Text> {
  best = word.scores.first_where(score => score.item == word.parcel?.item) else return []
  (letters, won, lost) = (word.scrap.letters, best.item.name, rival.item.name)
  var truths = List<Text>()
  if best.total() > rival.total() {
    truths.push("For \"{letters}\", {won} beat {lost} on points.")
  } else if best.total() == rival.total() and won < lost {
    truths.push("For \"{letters}\" it was a tie, and {won} comes before {lost} in his catalog.")
  }

  for score in [best, rival] {
    known = reader.abbreviations_for(score.item)
    var sum = "{score.item.name} {score.total()} = {score.spelling} for spelling"
    if score.quantity != 0 { sum.add(" + {score.quantity} for the quantity") }
    if known.has(letters) {
      sum.add(" + 4 for a known abbreviation")
    } else if known.any(abbreviation => fits(letters, abbreviation)) {
      sum.add(" + 2 for shortening a known abbreviation")
    }

    truths.push(sum)
  }

  truths
}

// How he chose this parcel's item, whatever was meant. This doesn't trust the order of the scores.
fn how_he_chose(reader: Storekeeper, word: Guess, parcel: Parcel) -> List<Text> {
  letters = word.scrap.letters
  if letters == parcel.item.name {
    return ["\"{letters}\" is a name in full, so he had no doubt."]
  }

  others = word.scores.filter(score => score.item != parcel.item)
  next = others.min_by(score => (-score.total(), score.item.name))
    else return ["For \"{letters}\", {parcel.item.name} was the only item that he weighed."]
  var sentences = comparison(reader, word, next)
  if word.scores.all(score => score.total() <= next.total()) {
    sentences.insert(1, "Ties go by the alphabet.")
  }

  sentences
}

// Where this parcel's quantity came from, whatever was meant.
fn how_he_counted(reader: Storekeeper, draft: Draft, word: Guess, parcel: Parcel) -> Text {
  (letters, quantity) = (word.scrap.letters, parcel.quantity)
  number = word.number else {
    expect quantity == reader.usual(parcel.item)
    return "He had no number for \"{letters}\", and {quantity} is the usual quantity of "
      + "{parcel.item.name}."
  }

  owner = draft.order.lines.first_where(line => line.start == draft.sources()[number.at])
    else panic("each number begins a line")
  expect quantity == owner.party.size
  "He used the {owner.party.dish.name}'s number, {quantity}, for \"{letters}\".".replace(
    "s's",
    "s'",
  )
}

fn Facts.owed_for_item(self, word: Guess, parcel: Parcel) -> List<Text> {
  if parcel.item == @line.party.dish { return [] }
  if not @ran_together() {
    if @letters() == parcel.item.name {
      return ["Your letters spell {@letters()} in full, so he had no doubt."]
    }

    if word.scores.any(score => score.item == @line.party.dish) {
      return @truths_about_points(word)
    }
  }

  how_he_chose(@reader, word, parcel)
}

fn Facts.owed_for_quantity(self, word: Guess, parcel: Parcel) -> List<Text> {
  if parcel.quantity == @line.party.size { return [] }
  counted = how_he_counted(@reader, @draft, word, parcel)
  if @draft.kept[@line.start] {
    taker = @guesses.first_where(other => {
      other.parcel is not none and other.number.map(n => @draft.sources()[n.at]) == @line.start
    }) else panic("the line's number went nowhere")

    expect word.number is none
    return [
      "The {@line.party.size} went to {seen(taker)}, so he packed the usual quantity of "
        + "{parcel.item.name}.",
    ]
  }

  if word.number is none and parcel.item == @line.party.dish {
    return ["It had no number, so he packed the usual quantity."]
  }

  [counted]
}

// What has to be said of a word that's shown under this line's cross: why that item, and why that
// many, wherever either is wrong.
pub fn Facts.owed(self, word: Guess) -> List<Text> {
  parcel = word.parcel else return []
  @owed_for_item(word, parcel) + @owed_for_quantity(word, parcel)
}

// What has to be said of a parcel that has no line.
pub fn owed_for_extra(reader: Storekeeper, draft: Draft, word: Guess) -> List<Text> {
  parcel = word.parcel else panic("an extra is a parcel")
  how_he_chose(reader, word, parcel) + [how_he_counted(reader, draft, word, parcel)]
}

// Every sentence that could truly be said of this line.
fn Facts.truths(self) -> List<Text> {
  @truths_about_letters() + @words_from_name().flat_map(word => {
    @truths_about_number(word) + @truths_about_points(word) + @owed(word)
  })
}

test "whatever is sent, each sentence of a reason is true" (seed: Int) {
  var season = Season(seed), rng = random.new(seed)
  for at in 0..plain_allowances.size {
    reader = copy season.storekeeper
    draft = helpers.play_random_day(edit rng, edit season)
    day = season.days[at]
    for row, line in draft.order.lines {
      truths = Facts { reader, draft, line, guesses: day.guesses }.truths()
      for sentence in reasons.for_line(day.review.outcomes[row]) {
        expect truths.has(sentence.words().list().join(" "))
      }
    }
  }
}
