// How the storekeeper decides what a note asks for. This module can't see the order that the note
// was trimmed from.
part reading_rules, proofs/storekeeper

import ./catalog { Item, Packing, Quantity }
import ./scraps { Scrap, fits, is_trimmed_from }

const whole_name_points = 10

// Each missing letter costs 1, and the first letter costs this much more, which makes the help's 3.
const first_letter_surcharge = 2

pub type Nearness = exact | near | far

table quantity_points(nearness: Nearness) -> Int {
  :exact => 3
  :near  => 1
  :far   => 0
}

pub table habit_points(nearness: Nearness) -> Int {
  :exact => 4
  :near  => 2
  :far   => 0
}

// The points that he gives an item as the meaning of one scrap.
pub data Score { item: Item, spelling: Int, quantity: Int, habit: Int }

pub fn Score.total(self) -> Int { @spelling + @quantity + @habit }

// A digit, and its position in the note.
pub data Number { at: Size, value: Quantity }

pub data Parcel { item: Item, quantity: Quantity }

// What he made of one scrap. `scores` has the items that he weighed, best first. If he weighed none
// and it isn't a name in full, he passed over it, and there's no parcel.
pub data Guess { scrap: Scrap, number: Number?, scores: List<Score>, parcel: Parcel? }

// All that he remembers of earlier orders. Nobody tells him of his mistakes, so an abbreviation
// stands for the item that he last took it for.
pub type Storekeeper { history: List<Parcel> = [], abbreviations: Map<Text, Item> = Map() }

pub fn Storekeeper.new() -> Storekeeper { Storekeeper {} }

// The quantity that he has packed most often, or the latest of those that tie. The catalog's figure
// counts as one order.
pub fn Storekeeper.usual(self, item: Item) -> Quantity {
  claim is_commonest(quantities_seen(@history, item), result)

  var seen: List<Quantity> = [item.usual]
  for at, parcel in @history {
    invariant seen == quantities_seen(@history[..at], item)

    if parcel.item == item { seen.push(parcel.quantity) }
  }

  commonest(seen)
}

fn commonest(seen: [Quantity]) -> Quantity {
  claim is_commonest(seen, result)

  latest_first = seen.reversed()
  at = latest_first.find_max_by(quantity => seen.count(other => other == quantity))
    else panic("the catalog's figure is always there")
  latest_first[at]
}

// Returns the abbreviations that he knows for an item, shortest first.
pub fn Storekeeper.abbreviations_for(self, item: Item) -> List<Text> {
  claim every letters: Text { result.has(letters) == (@abbreviations.get(letters) == item) }

  @abbreviations
    .filter_map((letters, meaning) => if meaning == item { copy letters } else { none })
    .sorted_by(letters => letters.size)
}

pub fn Storekeeper.remember(edit self, guesses: [Guess]) {
  // He remembers each parcel, and each abbreviation as he last read it. He forgets nothing else.
  claim @history == old @history + guesses.filter_map(guess => guess.parcel)
  claim every letters: Text {
    @abbreviations.get(letters)
      == (last_meaning(guesses, letters) else (old @abbreviations).get(letters))
  }

  for guess in guesses {
    parcel = guess.parcel else continue
    @history.push(parcel)
    if guess.scrap.in_full is none { @abbreviations[guess.scrap.letters] = parcel.item }
  }
}

pub fn Storekeeper.read(self, note: Str) -> List<Guess> uses nothing {
  // An item that's written in full is always understood.
  claim every item: Item {
    if note.contains(item.name) { result.any(guess => guess.parcel?.item == item) }
  }

  // Each parcel comes from a scrap of its own, and has the item and the number that the rules give.
  claim is_reading(note, result)
  claim every guess in result { @has_right_quantity(guess) and @has_right_points(guess) }

  // A whole line brings exactly its quantity of its item, and nothing else.
  claim every line: WholeLine {
    if line.is_in(note) { line.is_understood(result) }
  }

  all = scraps.split(note)
  var guesses = List<Guess>(), packed = all.filter_map(scrap => scrap.in_full), packed_to = 0
  prove every scrap in all {
    if scrap.in_full is some(item) { appears_at(note, item.name, scrap.start) }
  }

  for at, scrap in all {
    invariant guesses.size == at
    invariant every done in 0..at {
      if all[done].in_full is some(item) { guesses[done].parcel?.item == item }
    }

    invariant every done in 0..at { guesses[done].scrap == all[done] }
    invariant every item: Item { packed.has(item) == is_packed(note, guesses, item) }
    invariant every guess in guesses { guess.parcel is none or guess.scrap.start <= packed_to }
    invariant packed_to == 0
      or any guess in guesses { guess.parcel is not none and guess.scrap.start == packed_to }
    invariant every guess in guesses { @has_right_quantity(guess) and @has_right_points(guess) }

    // A number carries over words such as "tins of", but counts for only one parcel.
    number = last_number(note, packed_to, scrap.start)
    guess = @guess(scrap, number, packed)
    prove has_best_item(note, guesses, guess)
    if guess.parcel is some(parcel) {
      packed.push_unique(parcel.item)
      packed_to = scrap.start
    }

    guesses.push(guess)
  }

  prove guesses.map(guess => guess.scrap) == all
  prove every line: WholeLine {
    if line.is_in(note) { line.is_understood(guesses) }
  } by {
    whole_line_is_understood(note, guesses, line)
  }

  guesses
}

pub fn parcels(guesses: [Guess]) -> List<Parcel> { guesses.filter_map(guess => guess.parcel) }

fn last_number(note: [u8], from: Int, to: Int) -> Number? {
  claim if result is some(number) {
    from <= number.at < to and note[number.at] == '0' + number.value
  }

  claim every at in from..to {
    if is_number_at(note, at) { result is some(number) and at <= number.at }
  }

  for at in reverse from..to {
    if note[at] is '1'..='9' { return Number { at, value: Int(note[at] - '0') } }
  }

  none
}

// He doesn't expect an order to name an item twice, so he leaves out those that are `packed`.
fn Storekeeper.guess(self, scrap: Scrap, number: Number?, packed: [Item]) -> Guess {
  claim result.scrap == scrap and result.number == number
  claim @has_right_quantity(result) and @has_right_points(result)
  claim result.parcel?.item == (scrap.in_full else result.scores.first()?.item)
  claim every item: Item {
    result.scores.any(score => score.item == item)
      == (scrap.in_full is none
        and is_trimmed_from(scrap.letters, item.name)
        and not packed.has(item))
  }

  claim is_ranked(result.scores)

  if scrap.in_full is some(item) {
    return Guess { scrap, number, scores: [], parcel: @parcel(item, number) }
  }

  candidates = Item.all.filter(item => fits(scrap.letters, item.name) and not packed.has(item))
  prove every item: Item {
    candidates.has(item) == (is_trimmed_from(scrap.letters, item.name) and not packed.has(item))
  }

  prove every j in 0..candidates.size {
    every i in 0..j { Int(candidates[i]) < Int(candidates[j]) }
  }

  weighed = candidates.map(item => @score(item, scrap.letters, number))
  prove every at, item in candidates { weighed[at].item == item }
  prove every score in weighed { @is_right_score(score, scrap.letters, number) }
  scores = best_first(weighed)
  prove every score in scores { weighed.has(score) }
  prove every score in scores { @is_right_score(score, scrap.letters, number) }
  Guess { scrap, number, scores, parcel: scores.first().map(best => @parcel(best.item, number)) }
}

// The sort is stable, so items that tie stay in the catalog's order.
fn best_first(scores: [Score]) -> List<Score> {
  proved require every j in 0..scores.size {
    every i in 0..j { Int(scores[i].item) < Int(scores[j].item) }
  }

  claim every score: Score { result.has(score) == scores.has(score) }
  claim is_ranked(result)

  scores.sorted_by(score => -score.total())
}

fn Storekeeper.parcel(self, item: Item, number: Number?) -> Parcel {
  Parcel { item, quantity: number?.value else @usual(item) }
}

fn Storekeeper.score(self, item: Item, letters: Str, number: Number?) -> Score {
  claim result.item == item and @is_right_score(result, letters, number)

  Score {
    item,
    spelling: spelling_points(letters, item.name),
    quantity: quantity_points(@nearness_to_usual(item, number)),
    habit: habit_points(@nearness_to_known(item, letters)),
  }
}

fn spelling_points(letters: [u8], name: [u8]) -> Int {
  points = whole_name_points - (name.size - letters.size)
  if letters.first() == name.first() { points } else { points - first_letter_surcharge }
}

fn Storekeeper.nearness_to_usual(self, item: Item, number: Number?) -> Nearness {
  written = number else return :far
  match (written.value - @usual(item)).abs() {
    0 => :exact
    1 => :near
    else => :far
  }
}

fn Storekeeper.nearness_to_known(self, item: Item, letters: Str) -> Nearness {
  known = @abbreviations_for(item)
  if known.any(abbreviation => abbreviation == letters) { return :exact }
  if known.any(abbreviation => fits(letters, abbreviation)) { :near } else { :far }
}
