// Two automatic players, which show that the game can be won and that it takes some thought.
import ./draft { Draft }
import ./review
import ./season { Season, plain_allowances }

pub type Player = careless | careful

// Unless it `uses_savings`, it keeps to the plain allowance, whatever was carried over.
pub fn Player.trim(self, season: Season, uses_savings: Bool = false) -> Draft {
  size = if uses_savings { season.allowance() } else { plain_allowances[season.days.size] }
  var draft = Draft(season.order())
  draft.drop_repeated_words()
  draft.drop_spaces()
  while draft.note().size > size {
    at = match self {
      :careless => end_of_longest_line(draft)
      :careful => safest_drop(season, draft)
    }

    draft.drop(at, at + 1)
  }

  draft
}

fn end_of_longest_line(draft: Draft) -> Size {
  longest = draft.order.lines.max_by(line => draft.kept_between(line.start, line.end).size)
    else panic("an order has lines")
  draft.sources().last_where(at => at < longest.end) else panic("the note isn't empty")
}

// This player knows the rules perfectly, but doesn't plan for later days.
fn safest_drop(season: Season, draft: Draft) -> Size {
  draft.sources().reversed().max_by(at => {
    var shorter = copy draft
    shorter.drop(at, at + 1)
    found = review.review(shorter, season.storekeeper.read(shorter.note()))
    found.outcomes.sum(outcome => if outcome.cause is none { Int(outcome.party.size) } else { 0 })
  }) else panic("the note isn't empty")
}

pub fn Player.play(self, seed: Int, uses_savings: Bool = false) -> Season {
  var played = Season(seed)
  while not played.is_over() { expect played.send(@trim(played, uses_savings)) }
  played
}

fn Player.percents(self, uses_savings: Bool = false) -> List<Int> {
  List.filled_by(20, seed => @play(seed, uses_savings)).map(played => played.percent())
}

test "a careful player scores at least 90%, and sometimes 100%" {
  percents = Player.careful.percents()
  expect percents.all(percent => percent >= 90) and percents.has(100)
  expect Player.careful.percents(uses_savings: true).all(percent => percent >= 90)
}

test "just cutting the ends off the words doesn't reach 85%" {
  expect Player.careless.percents(uses_savings: each(false, true)).all(percent => percent < 85)
}
