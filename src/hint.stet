// What h has to say about a draft. The search proposes a note, which is then really tried.
import ./draft { Draft }
import ./search
import ./season { Day, Season }

// The last three are for a day on which no note works.
pub type Hint =
  | already_works
  | works(nearest: Draft)
  | next_best(best: Draft, points: Int)
  | already_as_good(points: Int)
  | already_better(points: Int, next_best_points: Int)

// What h last said, and the position of each character that it changed. A hint that leaves the
// draft alone keeps the changes of the one before it.
pub data Advice { hint: Hint, changes: List<Size> }

pub fn for_draft(morning: Season, draft: Draft) -> Hint uses nothing {
  require not morning.is_over() and draft.order == morning.order()

  // A draft is said to work, and left alone, just when it does.
  claim (result is :already_works) == works(morning, draft)

  // What's offered is a draft of the same order, within the allowance, and does what the hint says.
  claim if result.draft() is some(offered) {
    offered.order == draft.order and offered.note().size <= morning.allowance()
  }

  claim if result is :works(nearest) { works(morning, nearest) }
  claim if result is :next_best(best, points) {
    best == next_best_note(morning, draft)
      and scores(morning, best, points)
      and brings_only_dishes(morning, best)
  }

  // The next best never takes the place of a draft that fits and scores as much.
  claim if result is :next_best(_, points) and morning.after_sending(draft) is some(own) {
    own.last_day().points() < points
  }

  // What's said of a draft that's left alone is true of its points and of the next best's.
  claim if result is :already_as_good(points) {
    scores(morning, draft, points) and scores(morning, next_best_note(morning, draft), points)
  }

  claim if result is :already_better(points, next_best_points) {
    scores(morning, draft, points)
      and scores(morning, next_best_note(morning, draft), next_best_points)
      and points > next_best_points
  }

  own = morning.after_sending(draft)
  if own is some(evening) and evening.last_day().is_just_as_ordered() { return :already_works }

  if search.nearest_that_works(morning.storekeeper, draft, morning.allowance()) is some(nearest) {
    if not tried(morning, nearest).is_just_as_ordered() { panic("the search's note doesn't work") }
    return :works(nearest)
  }

  best = next_best_note(morning, draft)
  day = tried(morning, best)
  if not day.has_only_dishes() { panic("the search's note brings something else") }
  if own is some(evening) {
    points = evening.last_day().points()
    if points > day.points() { return :already_better(points, day.points()) }
    if points == day.points() { return :already_as_good(points) }
  }

  :next_best(best, day.points())
}

// The note fits, every line is ticked, and nothing else comes.
spec fn works(morning: Season, draft: Draft) -> Bool {
  if morning.is_over() or draft.order != morning.order() { return false }
  evening = morning.after_sending(draft) else return false
  found = evening.last_day().review
  found.extras.is_empty() and every outcome in found.outcomes { outcome.cause is none }
}

// The note fits, and earns just these points.
spec fn scores(morning: Season, draft: Draft, points: Int) -> Bool {
  if morning.is_over() or draft.order != morning.order() { return false }
  morning.after_sending(draft) is some(evening) and evening.last_day().points() == points
}

// The note fits, and each parcel is of a dish in the order.
spec fn brings_only_dishes(morning: Season, draft: Draft) -> Bool {
  if morning.is_over() or draft.order != morning.order() { return false }
  morning.after_sending(draft) is some(evening) and evening.last_day().has_only_dishes()
}

fn next_best_note(morning: Season, draft: Draft) -> Draft {
  require not morning.is_over()

  search.best_scoring(morning.storekeeper, morning.hut, draft, morning.allowance())
}

fn tried(morning: Season, draft: Draft) -> Day {
  evening = morning.after_sending(draft) else panic("the search keeps to the allowance")
  evening.last_day()
}

// The draft that it offers in place of the player's, if there is one.
pub fn Hint.draft(self) -> Draft? {
  match self {
    :works(draft) | :next_best(draft, _) => draft
    :already_works | :already_as_good(_) | :already_better(_, _) => none
  }
}
