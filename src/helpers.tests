// Orders and drafts that the tests of several modules use.
import random
import ./catalog { Quantity }
import ./draft { Draft }
import ./orders { Food, Guests, Order, Party }

pub fn parties(bookings: [(Quantity, Food)]) -> List<Party> {
  List.filled_by(bookings.size, at => {
    Party { guests: Guests.all[at], size: bookings[at].0, dish: bookings[at].1 }
  })
}

// Returns a draft for these bookings. `trimmed` is the full order with a dot for each character
// that's dropped.
pub fn draft_of(bookings: [(Quantity, Food)], trimmed: Str) -> Draft {
  var draft = Draft(Order(parties(bookings)))
  expect trimmed.size == draft.kept.size
  for at, letter in trimmed.bytes {
    if letter == '.' { draft.drop(at, at + 1) } else { expect letter == draft.order.text[at] }
  }

  draft
}

// Returns a draft that keeps just these characters of each line's number and name, such as "7cars".
pub fn draft_keeping(order: Order, lines: [Str]) -> Draft {
  var draft = Draft(order)
  for row, line in order.lines {
    var matched = 0
    for at in line.start..line.end {
      is_number_or_name = at == line.start or line.name_start <= at < line.name_end
      if is_number_or_name and lines[row].get(matched) == order.text[at] {
        matched += 1
      } else {
        draft.drop(at, at + 1)
      }
    }
  }

  expect draft.note() == lines.join("")
  draft
}

// Drops characters at random until at most `allowance` are left. Each draft has its own taste for
// numbers, names, spaces and small words, so some are sensible and some are nonsense.
pub fn random_draft(edit rng: random.Rng, order: Order, allowance: Size) -> Draft {
  (numbers, names, spaces, others) = (rng.float(), rng.float(), rng.float(), rng.float())
  var draft = Draft(order)
  for line in order.lines {
    for at in line.start..line.end {
      chance_to_keep = if at == line.start {
        numbers.sqrt()
      } else if line.name_start <= at < line.name_end {
        names.sqrt()
      } else if order.text[at] == ' ' {
        spaces.powi(3)
      } else {
        others.powi(3)
      }

      if not rng.chance(chance_to_keep) { draft.drop(at, at + 1) }
    }
  }

  sources = draft.sources()
  for at in rng.sample(sources, max(sources.size - allowance, 0)) { draft.drop(at, at + 1) }

  draft
}
