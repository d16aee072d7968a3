// Orders, drafts and random days that the tests of several modules use.
import random
import ./catalog { Quantity }
import ./draft { Draft }
import ./editor { Command }
import ./orders { Food, Guests, Order, Party }
import ./season { Season }

pub fn parties(bookings: [(Quantity, Food)]) -> List<Party> {
  List.filled_by(bookings.size, at => {
    Party { guests: Guests.all[at], size: bookings[at].0, dish: bookings[at].1 }
  })
}

// `trimmed` is the order's text, with a dot for each character that's dropped.
pub fn dotted_draft(order: Order, trimmed: Str) -> Draft {
  var draft = Draft(order)
  expect trimmed.size == draft.kept.size
  for at, letter in trimmed.bytes {
    if letter == '.' { draft.drop(at, at + 1) } else { expect letter == draft.order.text[at] }
  }

  draft
}

pub fn draft_of(bookings: [(Quantity, Food)], trimmed: Str) -> Draft {
  dotted_draft(Order(parties(bookings)), trimmed)
}

// Returns a draft that keeps just the order's first characters.
pub fn cut_to(order: Order, size: Size) -> Draft {
  var draft = Draft(order)
  draft.drop(size, draft.kept.size)
  draft
}

// Returns a draft that keeps just these characters of each line's number and name, such as "7cars".
pub fn draft_keeping(order: Order, lines: [Str]) -> Draft {
  var draft = Draft(order)
  for row, line in order.lines {
    var matched = 0
    for at in line.start..line.end {
      is_number_or_name = at == line.start or line.name_start <= at < line.name_end
      if is_number_or_name and lines[row].get(matched) == order.text[at] {
        matched += 1
      } else {
        draft.drop(at, at + 1)
      }
    }
  }

  expect draft.note() == lines.join("")
  draft
}

// Returns the commands that turn one draft into another, wherever the cursor is.
pub fn commands_between(from: Draft, to: Draft) -> List<Command> {
  List.filled(from.kept.size, Command.left) + List.filled_by(from.kept.size, at => {
    if from.kept[at] == to.kept[at] { Command.right } else { Command.toggle_character }
  })
}

// Drops characters at random until at most `allowance` are left. Each draft has its own taste for
// numbers, names, spaces and small words, so some are sensible and some are nonsense.
pub fn random_draft(edit rng: random.Rng, order: Order, allowance: Size) -> Draft {
  (numbers, names, spaces, others) = (rng.float(), rng.float(), rng.float(), rng.float())
  var draft = Draft(order)
  for line in order.lines {
    for at in line.start..line.end {
      chance_to_keep = if at == line.start {
        numbers.sqrt()
      } else if line.name_start <= at < line.name_end {
        names.sqrt()
      } else if order.text[at] == ' ' {
        spaces.powi(3)
      } else {
        others.powi(3)
      }

      if not rng.chance(chance_to_keep) { draft.drop(at, at + 1) }
    }
  }

  sources = draft.sources()
  for at in rng.sample(sources, max(sources.size - allowance, 0)) { draft.drop(at, at + 1) }

  draft
}

// Returns a random draft of today's order that fits today's allowance.
pub fn sendable_draft(edit rng: random.Rng, season: Season) -> Draft {
  random_draft(edit rng, season.order(), season.allowance())
}

// Returns the draft that was sent.
pub fn play_random_day(edit rng: random.Rng, edit season: Season) -> Draft {
  draft = sendable_draft(edit rng, season)
  expect season.send(draft)
  draft
}

// Random notes teach him odd things, and may leave food in the pantry.
pub fn after_random_days(seed: Int, days: Size) -> Season {
  var season = Season(seed), rng = random.new(seed)
  for _ in 0..days { _ = play_random_day(edit rng, edit season) }
  season
}

// Of some random drafts, returns the one that leaves the most kinds of food. Most leave none.
pub fn hoarding_draft(edit rng: random.Rng, season: Season) -> Draft {
  drafts = List.filled_by(30, _ => sendable_draft(edit rng, season))
  drafts.max_by(draft => {
    var later = copy season
    expect later.send(draft)
    Set.of(later.hut.pantry).size
  }) else panic("there are drafts")
}
