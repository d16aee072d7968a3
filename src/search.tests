// Compares the search with a slow model, which sends every note to the real storekeeper.
import random
import ./catalog { Item }
import ./helpers
import ./review
import ./season { Season }

// How a note fares. `places` are the characters of the order that it keeps.
data Trial { places: List<Size>, works: Bool, points: Int }

// Returns none if the note brings something that isn't on the order.
fn trial(morning: Season, draft: Draft) -> Trial? {
  parties = draft.order.lines.map(line => line.party)
  guesses = morning.storekeeper.read(draft.note())
  parcels = guesses.filter_map(guess => guess.parcel)
  if not parcels.all(parcel => parties.any(party => party.dish == parcel.item)) { return none }
  var hut = copy morning.hut
  hut.unpack(parcels)
  Trial {
    places: draft.sources(),
    works: parcels.size == parties.size
      and review.review(draft, guesses).outcomes.all(outcome => outcome.cause is none),
    points: hut.serve(parties).sum(plate => plate.supper().points),
  }
}

// Whether the draft could keep this character too, and still be one of h's notes.
fn may_add(draft: Draft, at: Size) -> Bool {
  byte = draft.order.text[at]
  if byte == ' ' { return not draft.note().ends_with(" ") }
  byte.is_digit() or draft.order.lines.any(line => line.name_start <= at < line.name_end)
}

// Tries this draft, and each that adds at most `room` characters from `start` on.
fn add_trials(
  edit all: List<Trial>,
  morning: Season,
  edit draft: Draft,
  start: Size,
  room: Size,
  keeps_anything: Bool,
) {
  if trial(morning, draft) is some(note) { all.push(note) }
  if room == 0 { return }
  for at in start..draft.kept.size {
    if not keeps_anything and not may_add(draft, at) { continue }
    draft.toggle(at)
    add_trials(edit all, morning, edit draft, at + 1, room - 1, keeps_anything)
    draft.toggle(at)
  }
}

fn every_trial(
  morning: Season,
  order: Order,
  allowance: Size,
  keeps_anything: Bool = false,
) -> List<Trial> {
  var all = List<Trial>(), empty = helpers.cut_to(order, 0)
  add_trials(edit all, morning, edit empty, 0, allowance, keeps_anything)
  all
}

// The characters that are dropped or put back, and then the note's length.
fn Trial.distance(self, from: Draft) -> (Int, Int) {
  shared = @places.count(at => from.kept[at])
  (from.kept.count(is_kept => is_kept) + @places.size - 2 * shared, @places.size)
}

// Checks both searches against `all`, which has every note that fits, and may have longer ones.
fn expect_best_of(all: [Trial], morning: Season, draft: Draft, allowance: Size) {
  fitting = all.filter(note => note.places.size <= allowance)
  working = fitting.filter(note => note.works)
  if nearest_that_works(morning.storekeeper, draft, allowance) is some(found) {
    nearest = trial(morning, found) else panic("{found.note()} brings something else")
    expect working.has(nearest)
    expect nearest.distance(draft) == working.map(note => note.distance(draft)).min()
  } else {
    expect working.is_empty()
  }

  best = trial(morning, best_scoring(morning.storekeeper, morning.hut, draft, allowance))
    else panic("the next best brings something else")
  expect fitting.has(best)
  expect (-best.points, best.distance(draft))
    == fitting.map(note => (-note.points, note.distance(draft))).min()
}

fn first_lines(morning: Season, count: Size) -> Order {
  Order(morning.order().lines[..count].map(line => line.party))
}

// Compares the searches with the model from several drafts, at each allowance up to `longest`.
fn expect_like_model(morning: Season, order: Order, longest: Size, edit rng: random.Rng) {
  all = every_trial(morning, order, longest)
  for allowance in 1..=longest {
    for draft_size in [allowance, order.text.size] {
      expect_best_of(all, morning, helpers.random_draft(edit rng, order, draft_size), allowance)
    }
  }
}

test "a note of the search has a bit for each character of the longest order" {
  dish = each(Item.all.filter(item => item.is_food()))
  order = Order(helpers.parties(List.filled_by(parties_per_day, _ => (9, dish))))
  expect order.text.size < 128
}

test "the search finds the best of all notes for an order of two lines" {
  set_time_limit(120s)
  seed = each(0, 2, 4, 6, 9)
  var rng = random.new(seed)
  morning = helpers.after_random_days(seed, seed)
  expect_like_model(morning, first_lines(morning, 2), 16, edit rng)
}

test "the search finds the best of all short notes for an order of three lines" {
  set_time_limit(120s)
  seed = each(10..15)
  var rng = random.new(seed)
  morning = helpers.after_random_days(seed, seed - 6)
  expect_like_model(morning, first_lines(morning, 3), 5, edit rng)
}

test "the search finds the best of all notes on a season's last day" {
  set_time_limit(120s)
  var rng = random.new(0)
  morning = helpers.after_random_days(15, 9)
  expect_like_model(morning, morning.order(), morning.allowance(), edit rng)
}

// "peas" can be written twice, or share its s with soup, and the s of "pasta" can bring stew.
test "the search finds the best of all notes when names can be taken for each other" {
  set_time_limit(120s)
  order = Order(
    helpers.parties(
      each(
        [(4, :peas), (4, :pears)],
        [(3, :pears), (4, :peas)],
        [(4, :peas), (6, :soup)],
        [(4, :pasta), (4, :stew)],
      )
    )
  )

  var rng = random.new(0)
  morning = Season(0)
  expect_like_model(morning, order, 14, edit rng)

  var twice = Draft(order)
  twice.drop_repeated_words()
  for at, letter in order.text.bytes {
    if letter == 'r' { twice.drop(at, at + 1) }
  }

  expect_best_of(every_trial(morning, order, 14), morning, twice, 14)
}

// A line may be ticked for letters of "tins" or "and", which the search never keeps.
test "if any note at all works, one that the search looks at works too" {
  set_time_limit(120s)
  seed = each(20..30)
  morning = helpers.after_random_days(seed, seed - 20)
  order = first_lines(morning, 2)
  working = every_trial(morning, order, 4, keeps_anything: true).filter(note => note.works)
  for allowance in 1..=4 {
    expect working.any(note => note.places.size <= allowance)
      == (nearest_that_works(morning.storekeeper, Draft(order), allowance) is not none)
  }
}

test "two lines that he takes for each other don't work, though the right parcels come" {
  set_time_limit(120s)
  morning = Season(0)
  order = Order(helpers.parties([(3, :pears), (4, :peas)]))
  swapped = helpers.draft_keeping(order, ["peas", "pea"])
  expect trial(morning, swapped) is some(note) and note.points == 21 and not note.works
  expect_best_of(every_trial(morning, order, 9), morning, swapped, 9)
}
