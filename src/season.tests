import random
import ./helpers { cut_to }

test "each day, a note of exactly the allowance goes, and a longer one doesn't" (seed: Int) {
  var season = Season(seed)
  for day, allowance in plain_allowances {
    expect not season.send(Draft(season.order()))
    expect not season.send(cut_to(season.order(), allowance + 1)) and season.days.size == day
    expect season.send(cut_to(season.order(), allowance))
      and season.days[day].note.size == allowance
  }

  expect season.is_over()
}

// Returns each day's allowance, up to the day after these notes.
fn allowances_after(note_sizes: [Size]) -> List<Size> {
  var season = Season(0)
  for size in note_sizes { expect season.send(cut_to(season.order(), size)) }
  season.days.map(day => day.allowance) + [season.allowance()]
}

test "half of the spare characters carry over, rounded down, and may be used or saved again" {
  expect allowances_after([each(33, 34)]) == [34, 21]
  expect allowances_after([each(21, 22)]) == [34, 27]
  expect allowances_after([21, 27]) == [34, 27, 16]
  expect allowances_after([21, 18, 13]) == [34, 27, 20, 16]
}

test "however much is saved, tomorrow has fewer characters than today" {
  expect allowances_after([11]) == [34, 32]
  expect allowances_after([each(0..=10)]) == [34, 33]
  expect allowances_after([0; 9]) == [34, 33, 32, 29, 25, 21, 18, 16, 14, 12]
  expect allowances_after([34, 21, 16, 13, 11, 0, 0, 0, 0]) == [34, 21, 16, 13, 11, 9, 8, 7, 6, 5]
}

test "after any notes, one of exactly the allowance goes, and a longer one doesn't" (seed: Int) {
  var season = Season(seed), rng = random.new(seed)
  while not season.is_over() {
    allowance = season.allowance()
    expect season.after_sending(cut_to(season.order(), allowance)) is not none
    expect season.after_sending(cut_to(season.order(), allowance + 1)) is none
    expect season.send(cut_to(season.order(), rng.between(0, allowance)))
  }
}

test "dropping the repeated words is enough for a perfect first day" (seed: Int) {
  var season = Season(seed), draft = Draft(season.order())
  draft.drop_repeated_words()
  expect season.send(draft) and season.points() == season.most_points()
}

test "after an empty note, there are only last season's beans" {
  var season = Season(1)
  expect season.send(cut_to(season.order(), 0))
  day = season.days[0]
  expect day.count(:hungry) == day.plates.size - 4 and season.hut.pantry.is_empty()
}

test "the same notes bring the same parcels, whatever was meant" (seed: Int) {
  var season = Season(seed), stranger = Storekeeper.new()
  for day in 0..plain_allowances.size {
    var draft = Draft(season.order())
    draft.drop_repeated_words()
    for at in 0..draft.kept.size by 3 { draft.drop(at, at + 1) }
    if draft.sources().get(season.allowance()) is some(at) { draft.drop(at, draft.kept.size) }
    expect season.send(draft)

    guesses = stranger.read(draft.note())
    stranger.remember(guesses)
    expect season.days[day].guesses == guesses
  }
}

test "a guest scores 3 for their dish, 1 for other food and 0 for none" {
  // Season 0 begins with 4 beans, 7 carrots, 3 stew and 4 pears, and there are 4 beans in stock.
  var season = Season(0)
  expect season.send(cut_to(season.order(), "4 tins of beans".size))
  expect season.points() == 4 * 3 + 4 * 1 and season.most_points() == 18 * 3
}

test "the percentage is of every guest's points, and rounds down" (seed: Int) {
  var season = Season(seed), rng = random.new(seed), points = 0, guests = 0
  for day in 0..plain_allowances.size {
    guests += season.order().lines.sum(line => Int(line.party.size))
    _ = helpers.play_random_day(edit rng, edit season)
    for plate in season.days[day].plates {
      if plate.food is some(food) {
        points += if food == plate.party.dish { 3 } else { 1 }
      }
    }
  }

  expect season.points() == points and season.most_points() == 3 * guests
  expect season.percent() * 3 * guests <= 100 * points < (season.percent() + 1) * 3 * guests
}
