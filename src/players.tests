// Two automatic players, which show that the game can be won and that it takes some thought.
import ./draft { Draft }
import ./review
import ./season { Season }

pub type Player = careless | careful

pub fn Player.trim(self, season: Season) -> Draft {
  var draft = Draft(season.order())
  draft.drop_repeated_words()
  draft.drop_spaces()
  while draft.note().size > season.allowance() {
    at = match self {
      :careless => end_of_longest_line(draft)
      :careful => safest_drop(season, draft)
    }

    draft.drop(at, at + 1)
  }

  draft
}

fn end_of_longest_line(draft: Draft) -> Size {
  longest = draft.order.lines.max_by(line => draft.kept_between(line.start, line.end).size)
    else panic("an order has lines")
  draft.sources().last_where(at => at < longest.end) else panic("the note isn't empty")
}

// This player knows the rules perfectly, but doesn't plan for later days.
fn safest_drop(season: Season, draft: Draft) -> Size {
  draft.sources().reversed().max_by(at => {
    var shorter = copy draft
    shorter.drop(at, at + 1)
    found = review.review(shorter, season.storekeeper.read(shorter.note()))
    found.outcomes.sum(outcome => if outcome.cause is none { Int(outcome.party.size) } else { 0 })
  }) else panic("the note isn't empty")
}

pub fn Player.play(self, seed: Int) -> Season {
  var played = Season(seed)
  while not played.is_over() { expect played.send(@trim(played)) }
  played
}

fn Player.percents(self) -> List<Int> {
  List.filled_by(20, seed => @play(seed)).map(played => played.percent())
}

test "a careful player scores at least 90%, and sometimes 100%" {
  percents = Player.careful.percents()
  expect percents.all(percent => percent >= 90) and percents.has(100)
}

test "just cutting the ends off the words doesn't reach 85%" {
  expect Player.careless.percents().all(percent => percent < 85)
}
