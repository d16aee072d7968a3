// A whole game: an order, a note, a delivery and a supper for each day, while the battery fades.
import ./draft { Draft }
import ./hut { Hut, Plate, Supper }
import ./orders { Order, Party }
import ./review { Review }
import ./storekeeper { Guess, Storekeeper }
import ./catalog { Item }

// How many characters the device can send on each day, if none were carried over. Spaces count.
pub const plain_allowances: List<Size> = [34, 21, 16, 13, 11, 9, 8, 7, 6, 5]

// A day that has been played.
pub data Day {
  allowance: Size,
  note: Text,
  guesses: List<Guess>,
  review: Review,
  plates: List<Plate>,
}

pub type Season {
  // The number that the player sees, and can give to --season.
  pub readonly seed: Int,
  bookings: List<List<Party>>,
  pub readonly storekeeper: Storekeeper,
  pub readonly hut: Hut,
  pub readonly days: List<Day> = [],
}
  // No note that was sent is longer than its day's allowance.
  claim @days.size <= plain_allowances.size
  claim every day in @days { day.note.size <= day.allowance }
  // No day had less than its plain allowance, and each had less than the day before.
  claim every at, day in @days { day.allowance >= plain_allowances[at] }
  claim every at in 1..@days.size { @days[at].allowance < @days[at - 1].allowance }
  // The number alone settles who comes on each day.
  claim @bookings == orders.book_season(@seed, plain_allowances.size)
  claim @bookings.size == plain_allowances.size
  claim every parties in @bookings { orders.is_one_days_bookings(parties) }

pub proof fn battery_fades() {
  claim every day in 1..plain_allowances.size {
    0 < plain_allowances[day] < plain_allowances[day - 1]
  }
}

// A shorter note never leaves fewer characters for tomorrow, even if the longer one doesn't fit.
pub proof fn saving_never_hurts(season: Season, shorter: Size, longer: Size) {
  require not season.is_over() and shorter <= longer
  claim if season.allowance_tomorrow(longer) is some(after_longer) {
    season.allowance_tomorrow(shorter) is some(after_shorter) and after_shorter >= after_longer
  }
}

pub fn Season.new(seed: Int) -> Season {
  claim result.seed == seed
  claim result.days.is_empty() and result.allowance() == plain_allowances[0]

  Season {
    seed,
    bookings: orders.book_season(seed, plain_allowances.size),
    storekeeper: Storekeeper.new(),
    hut: Hut.new(),
  }
}

pub fn Season.is_over(self) -> Bool { @days.size == plain_allowances.size }

pub fn Season.allowance(self) -> Size {
  require not @is_over()
  claim result >= plain_allowances[@days.size]
  claim if @days.last() is some(yesterday) { result < yesterday.allowance }

  yesterday = @days.last() else return plain_allowances[0]
  with_savings(plain_allowances[@days.size], yesterday.allowance, yesterday.note.size)
}

// Returns the allowance that a note of this size would leave for tomorrow, or none on the last day.
pub fn Season.allowance_tomorrow(self, note_size: Size) -> Size? {
  require not @is_over()
  claim (result is none) == (@days.size == plain_allowances.size - 1)
  claim if result is some(tomorrow) and note_size > @allowance() {
    tomorrow == plain_allowances[@days.size + 1]
  }

  with_savings(try plain_allowances.get(@days.size + 1), @allowance(), note_size)
}

// Adds half of what a note left of its `allowance` to the next day's `plain` one. A note that's too
// long saves nothing. However much is saved, the battery still fades.
fn with_savings(plain: Size, allowance: Size, note_size: Size) -> Size {
  require plain < allowance

  spare = max(allowance - note_size, 0)
  min(plain + spare / 2, allowance - 1)
}

pub fn Season.order(self) -> Order {
  require not @is_over()
  claim result.lines.map(line => line.party) == @bookings[@days.size]

  Order(@bookings[@days.size])
}

// Plays the day with this draft of its order. Returns false if the note is too long.
pub fn Season.send(edit self, draft: Draft) -> Bool uses nothing {
  require not @is_over() and draft.order == @order()
  claim never panics
  claim result == (draft.note().size <= (old self).allowance())
  claim if not result { identical(self, old self) }

  // Tomorrow has the allowance that was foretold for this note.
  claim if result {
    @days[@days.size - 1].allowance == (old self).allowance()
      and (@is_over() or (old self).allowance_tomorrow(draft.note().size) == @allowance())
  }

  // That's its plain one and half of what's spare, unless the battery then wouldn't fade.
  claim if result and not @is_over() {
    @allowance() == min(
      plain_allowances[@days.size] + ((old self).allowance() - draft.note().size) / 2,
      (old self).allowance() - 1,
    )
  }

  // What he reads, and what he remembers of it, depend on nothing of the draft but its note.
  claim if result {
    @days.size == old @days.size + 1
      and @days[@days.size - 1].note == draft.note()
      and @days[@days.size - 1].guesses == (old @storekeeper).read(draft.note())
      and identical(@storekeeper, after_reading(old @storekeeper, draft.note()))
  }

  // The hut gets exactly the parcels that he packed, and loses only what's eaten.
  claim if result and @days.last() is some(today) {
    every item: Item {
      @hut.stock(item) + hut.served(today.plates, item)
        == (old @hut).stock(item)
          + hut.delivered(today.guesses.filter_map(guess => guess.parcel), item)
    }
  }

  // Supper is served to the parties in today's order.
  claim if result and @days.last() is some(today) {
    today.plates.map(plate => plate.party) == hut.seats(draft.order.lines.map(line => line.party))
  }

  // Nobody goes hungry while there's food, or makes do while their dish is left, even if it has
  // only just come.
  claim if result and @days.last() is some(today) {
    every plate in today.plates {
      (plate.food is not none or @hut.pantry.is_empty())
        and (plate.food == plate.party.dish or not @hut.pantry.has(plate.party.dish))
    }
  }

  // The day's review compares this draft with his reading of it.
  claim if result and @days.last() is some(today) {
    today.review == review.review(draft, today.guesses)
  }

  // The earlier days, the number and the bookings stay as they were.
  claim (old @days).is_prefix_of(@days) and @seed == old @seed and @bookings == old @bookings

  note = draft.note()
  allowance = @allowance()
  if note.size > allowance { return false }

  guesses = @storekeeper.read(note)
  @storekeeper.remember(guesses)
  @hut.unpack(storekeeper.parcels(guesses))
  plates = @hut.serve(@bookings[@days.size])
  @days.push(Day { allowance, note, review: review.review(draft, guesses), guesses, plates })
  true
}

// Returns the season as it would be after sending this draft, or none if the note is too long.
pub fn Season.after_sending(self, draft: Draft) -> Season? uses nothing {
  require not @is_over() and draft.order == @order()
  claim (result is not none) == (draft.note().size <= @allowance())

  var later = copy self

  // allow(slow-guard): an order has four lines, and is compared once for each key.
  if later.send(draft) { later } else { none }
}

// Only the claim of `send` calls this.
fn after_reading(storekeeper: Storekeeper, note: Str) -> Storekeeper {
  var later = copy storekeeper
  later.remember(storekeeper.read(note))
  later
}

pub fn Season.last_day(self) -> read Day { @days.last() else panic("a note has been sent") }

// Whether every line is ticked, and nothing else came.
pub fn Day.is_just_as_ordered(self) -> Bool {
  @review.outcomes.all(outcome => outcome.cause is none) and @review.extras.is_empty()
}

// Whether each parcel was of a dish in the order, in any quantity.
pub fn Day.has_only_dishes(self) -> Bool {
  storekeeper.parcels(@guesses).all(parcel => {
    @review.outcomes.any(outcome => outcome.party.dish == parcel.item)
  })
}

pub fn Day.count(self, supper: Supper) -> Size { @plates.count(plate => plate.supper() == supper) }

pub fn Day.points(self) -> Int { @plates.sum(plate => plate.supper().points) }

pub fn Day.most_points(self) -> Int { @plates.size * Supper.as_booked.points }

pub fn Season.points(self) -> Int { @days.sum(day => day.points()) }

// The most that the days played so far could have scored.
pub fn Season.most_points(self) -> Int { @days.sum(day => day.most_points()) }

// This rounds down, so that only a perfect season scores 100.
pub fn Season.percent(self) -> Int {
  require @is_over()

  @points() * 100 / @most_points()
}
