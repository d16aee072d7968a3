import random
import ./app { App }
import ./helpers { commands_between }

fn Practice.trim_to(edit self, draft: Draft) {
  for command in commands_between(@editor.draft, draft) { @apply(command) }
}

fn random_drafts(seed: Int) -> List<Draft> {
  var season = Season(seed), rng = random.new(seed)
  List.filled_by(10, _ => helpers.play_random_day(edit rng, edit season))
}

// Really sends these drafts, and then starts to practice.
fn practice_after(seed: Int, drafts: [Draft]) -> Practice {
  var app = App(seed)
  for draft in drafts {
    for command in commands_between(Draft(draft.order), draft) { app.apply(command) }
    app.send()
  }

  app.start_practice()
  app.practice() else panic("a note has been sent")
}

// Plays a season of its own, which has never been practiced.
fn season_after(seed: Int, drafts: [Draft]) -> Season {
  var season = Season(seed)
  for draft in drafts { expect season.send(draft) }
  season
}

test "there's nothing to practice until a note is sent" {
  var app = App(0)
  app.send()
  app.start_practice()
  expect app.practice() is none
}

test "each day opens with its real draft, which brings what it really did" (seed: Int) {
  drafts = random_drafts(seed)
  var practice = practice_after(seed, drafts)
  expect practice.at == 9

  real = season_after(seed, drafts)
  for at, draft in reverse drafts {
    practice.apply(:toggle_character)
    practice.open_day(at)
    practice.apply(:undo)
    expect practice.editor.draft == draft

    expect practice.try_note() is some(evening) and evening.last_day() == real.days[at]
    expect practice.day().real == real.days[at]
  }
}

test "every try brings what that note would have brought that day" (seed: Int) {
  drafts = random_drafts(seed)
  var practice = practice_after(seed, drafts), rng = random.new(seed +% 1)
  at = rng.below(drafts.size)
  practice.open_day(at)
  allowance = season_after(seed, drafts[..at]).allowance()
  for _ in 0..3 {
    other = helpers.random_draft(edit rng, drafts[at].order, allowance)
    practice.trim_to(other)
    expect practice.try_note() == season_after(seed, drafts[..at] + [other])
  }
}

test "a note of exactly that day's allowance can be tried, and a longer one can't" {
  var practice = practice_after(0, random_drafts(0))
  at = each(0..10)
  practice.open_day(at)
  morning = helpers.after_random_days(0, at)
  practice.trim_to(helpers.cut_to(morning.order(), morning.allowance() + 1))
  expect practice.try_note() is none and practice.editor.was_refused

  practice.apply(:drop_previous)
  expect not practice.editor.was_refused
  expect practice.try_note() is not none
}

test "a day that hasn't been sent can't be opened" {
  var practice = practice_after(0, random_drafts(0)[..3])
  practice.apply(:toggle_character)
  before = copy practice
  practice.open_day(each(-1, 3, 10))
  expect practice == before
}
