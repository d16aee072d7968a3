// Follows the storekeeper through a note one character at a time, so that a search can treat notes
// alike once they've left him in the same state. It gives up on a note when he packs anything that
// isn't on the order.
import ./catalog { Item, Quantity }
import ./orders { Order, parties_per_day }
import ./scraps { Scrap }
import ./storekeeper { Storekeeper }

// He never guesses at an item whose name is in full, even later in the note. So wherever he could
// guess at a dish, the forecast follows both ways: the dish is `guessed`, and mustn't be written in
// full, or it's `promised`, and must be. Only one of them gets to the end of any note.
type DishState = not_packed | guessed | promised | in_full

// A character of the note, and which line of the order it's from.
pub data Character { byte: u8, row: Size }

// All that he needs of the note so far to read the rest. `unsettled` has the last few letters,
// whose split depends on what follows, and `number` is the one that the next parcel will take.
pub data Reading {
  unsettled: List<Character> = [],
  number: Quantity? = none,
  dishes: [DishState; parties_per_day] = [:not_packed; parties_per_day],
}

// A parcel of this row's dish, and whether any of its letters came from that row.
pub data Packed { row: Size, quantity: Quantity, is_from_own_line: Bool }

// One way in which a reading may go on, and what he packs on the way.
pub data Step { reading: Reading, packed: List<Packed> = [] }

// The Maps only save work, since a search meets the same few words many times.
pub type Forecaster {
  storekeeper: Storekeeper,
  dishes: List<Item>,
  splits: Map<Text, List<Scrap>> = Map(),
  unfinished_splits: Map<Text, (List<Scrap>, Size)> = Map(),
  rankings: Map<(Text, Quantity?), List<Item>> = Map(),
}

pub fn Forecaster.new(take storekeeper: Storekeeper, order: Order) -> Forecaster {
  Forecaster { storekeeper, dishes: order.lines.map(line => line.party.dish) }
}

// Returns the ways in which he may read one more character.
pub fn Forecaster.steps(edit self, reading: Reading, character: Character) -> List<Step> {
  if character.byte.is_letter() { return @add_letter(reading, character) }

  var steps = @end_letters(reading)
  if character.byte is '1'..='9' {
    for edit step in steps { step.reading.number = Int(character.byte - '0') }
  }

  steps
}

// Returns the ways in which he may finish, if the note ends here.
pub fn Forecaster.last_steps(edit self, reading: Reading) -> List<Step> {
  @end_letters(reading).filter(step => not step.reading.dishes.has(:promised))
}

fn Forecaster.add_letter(edit self, reading: Reading, letter: Character) -> List<Step> {
  letters = reading.unsettled + [letter]
  text = text_of(letters)
  (settled, rest) = @unfinished_splits.get_or_insert_by(text, () => scraps.split_unfinished(text))
  @read_scraps(Reading { ..reading, unsettled: copy letters[rest..] }, settled, letters)
}

fn Forecaster.end_letters(edit self, reading: Reading) -> List<Step> {
  text = text_of(reading.unsettled)
  all = @splits.get_or_insert_by(text, () => scraps.split(text))
  @read_scraps(Reading { ..reading, unsettled: [] }, all, reading.unsettled)
}

fn text_of(letters: [Character]) -> Text {
  var text = ""
  for letter in letters { text.push(letter.byte) }
  text
}

fn Forecaster.read_scraps(
  edit self,
  take reading: Reading,
  all: [Scrap],
  letters: [Character],
) -> List<Step> {
  var steps: List<Step> = [Step { reading }]
  for scrap in all {
    steps = steps.flat_map(step => @read_scrap(step, scrap, letters[scrap.start..scrap.end]))
  }

  steps
}

fn Forecaster.read_scrap(
  edit self,
  before: Step,
  scrap: Scrap,
  letters: [Character],
) -> List<Step> {
  if scrap.in_full is some(item) {
    row = @dishes.find(item) else return []
    if before.reading.dishes[row] is :guessed { return [] }
    return [@pack(before, row, :in_full, letters)]
  }

  var steps = List<Step>(), passing_over = copy before
  for item in @ranking(scrap.letters, before.reading.number) {
    row = @dishes.find(item) else return steps
    if passing_over.reading.dishes[row] is :not_packed {
      steps.push(@pack(passing_over, row, :guessed, letters))
      passing_over.reading.dishes[row] = :promised
    }
  }

  steps + [passing_over]
}

fn Forecaster.pack(self, before: Step, row: Size, state: DishState, letters: [Character]) -> Step {
  var step = copy before
  quantity = step.reading.number.take() else @storekeeper.usual(@dishes[row])
  is_from_own_line = letters.any(letter => letter.row == row)
  step.reading.dishes[row] = state
  step.packed.push(Packed { row, quantity, is_from_own_line })
  step
}

// Returns the items that fit a shortened word, best first. An item's points don't depend on the
// rest of the note, so this asks him to read the word alone.
fn Forecaster.ranking(edit self, letters: Str, number: Quantity?) -> List<Item> {
  @rankings.get_or_insert_by((Text(letters), number), () => {
    note = if number is some(value) { "{value}{letters}" } else { Text(letters) }
    [guess] = @storekeeper.read(note) else panic("a scrap is one word by itself too")
    guess.scores.map(score => score.item)
  })
}
