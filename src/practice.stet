// Trying past days again. Practice has copies of its own, and can't reach the real season.
import ./draft { Draft }
import ./editor { Command, Editor }
import ./hint { Advice }
import ./season { Day, Season }

// A day that was really played. `morning` is the season as it was before he read that day's note.
pub type PastDay { pub readonly morning: Season, pub readonly draft: Draft, pub readonly real: Day }
  claim not @morning.is_over() and @draft.order == @morning.order()
  // That draft, on that morning, brings what it really did.
  claim replay(@morning, @draft) == @real

pub fn PastDay.new(take morning: Season, take draft: Draft, take real: Day) -> PastDay {
  proved require not morning.is_over() and draft.order == morning.order()
  proved require replay(morning, draft) == real

  PastDay { morning, draft, real }
}

// Only the claims above call this.
fn replay(morning: Season, draft: Draft) -> Day? {
  evening = try morning.after_sending(draft)
  evening.last_day()
}

// `at` is the position in `days` of the one that's open.
pub type Practice {
  pub readonly days: List<PastDay>,
  pub readonly at: Size,
  pub readonly editor: Editor,
  // This lasts until the draft is next edited.
  pub readonly advice: Advice? = none,
}
  claim @at < @days.size and @editor.draft.order == @days[@at].draft.order
  // Every try starts from the same morning.
  claim every method { identical(@days, old @days) }

pub fn Practice.new(take days: List<PastDay>, at: Size) -> Practice {
  require at < days.size
  claim identical(result.days, old days) and result.at == at
  claim result.editor.draft == result.days[at].draft

  Practice { editor: Editor.open(days[at].draft), days, at }
}

pub fn Practice.day(self) -> read PastDay { @days[@at] }

// Does nothing if there's no such day, or it hasn't been sent.
pub fn Practice.open_day(edit self, at: Int) {
  if 0 <= at < @days.size { self = Practice(@days, at) }
}

pub fn Practice.apply(edit self, command: Command) {
  claim never panics

  before = copy @editor.draft
  @editor.apply(command)
  if @editor.draft != before { @advice = none }
}

pub fn Practice.ask_for_hint(edit self) {
  // The draft becomes the one that the hint offers, or else stays as it is.
  claim @advice?.hint == hint.for_draft(@day().morning, old @editor.draft)
  claim @advice is some(said) and @editor.draft == (said.hint.draft() else old @editor.draft)
  claim @at == old @at

  answer = hint.for_draft(@day().morning, @editor.draft)
  if answer.draft() is some(better) {
    @advice = Advice { hint: answer, changes: @editor.draft.differences(better) }
    @editor.change_to(better)
  } else {
    @advice = Advice { hint: answer, changes: @advice?.changes else [] }
  }
}

// Returns the season as it would have been that evening, or none if the note is too long.
pub fn Practice.try_note(edit self) -> Season? {
  claim never panics

  // A note that fits brings what sending it that morning would have. Any other is refused.
  claim if @editor.draft.note().size <= @day().morning.allowance() {
    result is not none
      and identical(result, @day().morning.after_sending(@editor.draft))
      and identical(@editor, old @editor)
  } else {
    result is none and identical(@editor, (old @editor).refused())
  }

  // The note that was really sent brings what it really did.
  claim if @editor.draft == @day().draft {
    result is some(evening) and evening.last_day() == @day().real
  }

  claim @at == old @at

  evening = @day().morning.after_sending(@editor.draft)
  if evening is none { @editor.refuse() }
  evening
}
