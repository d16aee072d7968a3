// Checks hints for whole orders at the real allowances, where there are too many notes to try all.
import random
import ./helpers
import ./season_zero { beans, carrots, first_draft, pears, stew }
import ./storekeeper { Parcel }

fn day_after(morning: Season, draft: Draft) -> Day? {
  var season = copy morning
  if season.send(draft) { season.days[morning.days.size] } else { none }
}

fn works(morning: Season, draft: Draft) -> Bool {
  day = day_after(morning, draft) else return false
  ordered =
    draft.order.lines.map(line => Parcel { item: line.party.dish, quantity: line.party.size })
  storekeeper.parcels(day.guesses) == ordered
    and day.review.outcomes.all(outcome => outcome.cause is none)
}

fn brings_only_dishes(day: Day, draft: Draft) -> Bool {
  storekeeper.parcels(day.guesses).all(parcel => draft.order.text.contains(" {parcel.item.name}"))
}

fn is_plain(draft: Draft) -> Bool {
  not draft.note().contains("  ") and draft.sources().all(at => {
    not draft.order.text[at].is_letter()
      or draft.order.lines.any(line => line.name_start <= at < line.name_end)
  })
}

fn distance(from: Draft, to: Draft) -> (Int, Int) {
  (List.filled_by(from.kept.size, at => from.kept[at] != to.kept[at]).count(x => x), to.note().size)
}

// Drafts that differ from this one in one to three characters.
fn neighbors(edit rng: random.Rng, draft: Draft) -> List<Draft> {
  List.filled_by(150, _ => {
    var other = copy draft
    if rng.choice(draft.sources()) is some(at) and rng.chance(0.8) { other.toggle(at) }
    for _ in 0..rng.between(1, 2) { other.toggle(rng.below(other.kept.size)) }
    other
  })
}

// The whole order never fits, so h can't leave that alone.
fn points_offered(morning: Season) -> Int {
  :next_best(_, points) = for_draft(morning, Draft(morning.order())) else panic("no note works")
  points
}

fn expect_true_hint(morning: Season, draft: Draft, edit rng: random.Rng) {
  hint = for_draft(morning, draft)
  expect (hint is :already_works) == works(morning, draft)

  offered = hint.draft() else draft
  day = day_after(morning, offered) else panic("{offered.note()} doesn't fit")
  rivals = neighbors(edit rng, offered)
  match hint {
    :already_works => return
    :works(nearest) => {
      expect works(morning, nearest) and is_plain(nearest)
      for rival in rivals.filter(other => is_plain(other) and works(morning, other)) {
        expect distance(draft, rival) >= distance(draft, nearest)
      }

      expect for_draft(morning, nearest) is :already_works
      return
    }
    :next_best(best, points) => {
      expect day.points() == points and brings_only_dishes(day, best) and is_plain(best)
      expect (day_after(morning, draft)?.points() else -1) < points
      expect for_draft(morning, best) == :already_as_good(points)
    }
    :already_as_good(points) => expect day.points() == points and points_offered(morning) == points
    :already_better(points, next_best_points) => {
      expect day.points() == points and points_offered(morning) == next_best_points
      expect points > next_best_points
    }
  }

  for rival in rivals {
    expect not works(morning, rival)
    if is_plain(rival)
        and day_after(morning, rival) is some(other)
        and brings_only_dishes(other, rival) {
      expect (-other.points(), distance(draft, rival)) >= (-day.points(), distance(draft, offered))
    }
  }
}

test "each hint does what it says, and no note close to it does better" (seed: Int, day: u8) {
  set_time_limit(120s)
  morning = helpers.after_random_days(seed, day % 10)
  var rng = random.new(seed +% 1)
  size = if rng.chance(0.5) { morning.allowance() } else { morning.order().text.size }
  expect_true_hint(morning, helpers.random_draft(edit rng, morning.order(), size), edit rng)
}

fn first_hint(lines: [Str]) -> Hint { for_draft(Season(0), first_draft(lines)) }

test "a draft that works is left alone, even with repeated words or two spaces in a row" {
  expect first_hint(["4 tins of beans.....", carrots, stew, pears]) is :already_works
  expect first_hint(["4 .... ...beans.....", carrots, stew, pears]) is :already_works
}

test "four ticks aren't enough if the note is too long, or if something else comes" {
  too_long = first_hint(["4 tins of beans ....", carrots, stew, pears])
  expect too_long.draft()?.note() == "4 beans 7carrots3stew4pears"

  with_extra = first_hint([beans, carrots, "3.........stew .n..", pears])
  expect with_extra.draft()?.note() == "4beans7carrots3stew 4pears"
}
