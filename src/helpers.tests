// Orders and drafts that the tests of several modules use.
import ./catalog { Quantity }
import ./draft { Draft }
import ./orders { Food, Guests, Order, Party }

pub fn parties(bookings: [(Quantity, Food)]) -> List<Party> {
  List.filled_by(bookings.size, at => {
    Party { guests: Guests.all[at], size: bookings[at].0, dish: bookings[at].1 }
  })
}

// Returns a draft for these bookings. `trimmed` is the full order with a dot for each character
// that's dropped.
pub fn draft_of(bookings: [(Quantity, Food)], trimmed: Str) -> Draft {
  var draft = Draft(Order(parties(bookings)))
  expect trimmed.size == draft.kept.size
  for at, letter in trimmed.bytes {
    if letter == '.' { draft.drop(at, at + 1) } else { expect letter == draft.order.text[at] }
  }

  draft
}
