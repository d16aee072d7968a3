// The state of the interface. This module knows nothing about the terminal.
import ./editor { Command, Editor }
import ./practice { PastDay, Practice }
import ./season { Season }

// Practice shares the first three pages with the real season. `tried` is a try's delivery, with the
// season as it would have been that evening.
pub type Page = help | writing | knowledge | delivery | ending | tried(evening: Season)

pub type Question = quit | next_season

// Practice, and the real page to come back to.
type Detour { practice: Practice, start: Page }

// `editor` has today's draft, and is none once the season is over.
pub type App {
  pub readonly season: Season,
  pub readonly editor: Editor?,
  pub readonly page: Page = :help,
  // While a question is open, the page under it takes no keys.
  pub readonly question: Question? = none,
  past_days: List<PastDay> = [],
  detour: Detour? = none,
}
  // The draft is always of today's order.
  claim (@editor is none) == @season.is_over()
  claim if @editor is some(editor) { editor.draft.order == @season.order() }
  // Practice has each day that was played, with the season as it was that morning.
  claim @past_days.size == @season.days.size
  claim every at, day in @past_days { day.real == @season.days[at] and day.morning.days.size == at }
  // Each page has something to show.
  claim match @real_page() {
    :help => true
    :writing | :knowledge => not @season.is_over()
    :delivery => not @season.days.is_empty()
    :ending => @season.is_over()
    :tried(_) => false
  }
  // Practice has none of the pages and questions whose keys change the real season.
  claim if @detour is not none {
    @page is not :delivery | :ending and @question != :next_season
  }

pub fn App.new(seed: Int) -> App {
  season = Season(seed)
  App { editor: Editor(season.order()), season }
}

pub fn App.practice(self) -> read Practice? { @detour?.practice }

// The real season's page, which in practice is the one to come back to.
spec fn App.real_page(self) -> Page { @detour?.start else @page }

// All that practice has to leave alone.
pub spec fn App.has_same_real_game(self, other: App) -> Bool {
  identical(@season, other.season)
    and identical(@editor, other.editor)
    and identical(@real_page(), other.real_page())
}

// The season on the morning of the day that's open, in practice or not.
pub fn App.morning(self) -> read Season {
  if @detour is some(detour) { detour.practice.day().morning } else { @season }
}

// The draft that's open, in practice or not.
pub fn App.open_editor(self) -> read Editor? {
  if @detour is some(detour) { detour.practice.editor } else { @editor }
}

pub fn App.start_next_season(edit self) {
  self = App(@season.seed +% 1)
  @go_on()
}

// Edits the draft that's open.
pub fn App.apply(edit self, command: Command) {
  if edit @detour is some(detour) {
    detour.practice.apply(command)
  } else if edit @editor is some(editor) {
    editor.apply(command)
  }
}

pub fn App.send(edit self) {
  proved require @practice() is none
  claim never panics

  // A note that fits is sent as it stands, and its delivery is shown. Any other is only refused.
  claim if old @editor is some(was) and was.draft.note_bytes().size <= (old @season).allowance() {
    @page is :delivery
      and @season.days.size == old @season.days.size + 1
      and @season.days.last() is some(today)
      and today.note.bytes == was.draft.note_bytes()
  } else {
    identical(@season, old @season) and identical(@editor, (old @editor)?.refused())
  }

  // The day is kept for practice, with the season as it stood and the draft that was sent.
  claim every at, day in old @past_days { identical(@past_days[at], day) }
  claim if @past_days.get(old @past_days.size) is some(today) {
    identical(today.morning, old @season) and (old @editor)?.draft == today.draft
  }

  edit editor = @editor else return

  morning = copy @season

  // allow(slow-guard): an order has four lines, and is compared once a day.
  if not @season.send(editor.draft) { return editor.refuse() }
  @past_days.push(PastDay(morning, editor.draft, @season.last_day()))
  @editor = if @season.is_over() { none } else { Editor(@season.order()) }
  @page = :delivery
}

// Whether quitting now would lose a season in progress, or the trimming of its first draft.
pub fn App.has_work_to_lose(self) -> Bool {
  editor = @editor else return false
  not @season.days.is_empty() or editor.draft.kept.has(false)
}

pub fn App.show_last_delivery(edit self) {
  proved require @practice() is none

  if not @season.days.is_empty() { @page = :delivery }
}

pub fn App.show_knowledge(edit self) {
  if not @morning().is_over() { @page = :knowledge }
}

pub fn App.show_help(edit self) { @page = :help }

// Goes to the draft that's open, or to the last page if there's none.
pub fn App.go_on(edit self) {
  @page = if @open_editor() is none { :ending } else { :writing }
}

pub fn App.ask(edit self, question: Question) {
  proved require question is :quit or @practice() is none

  @question = question
}

pub fn App.close_question(edit self) { @question = none }

// Opens the last day that was sent.
pub fn App.start_practice(edit self) {
  proved require @practice() is none and @question is none
  claim identical(self, App { ..old self, detour: @detour, page: @page })
  claim identical(@real_page(), old @page)
  claim if not @season.days.is_empty() {
    @practice() is some(practice)
      and identical(practice.days, @past_days)
      and practice.at == @season.days.size - 1
  }

  if @past_days.is_empty() { return }
  @detour = Detour { practice: Practice(@past_days, @past_days.size - 1), start: @page }
  @page = :writing
}

// This and the methods below it do nothing outside practice.
pub fn App.leave_practice(edit self) {
  if @detour.take() is some(detour) { @page = detour.start }
}

pub fn App.try_note(edit self) {
  claim never panics

  // The page shows what the try brought, and stays as it is after a refusal.
  claim if (old self).practice() is some(was) {
    match was.day().morning.after_sending(was.editor.draft) {
      some(evening) => identical(@page, :tried(evening))
      none => identical(@page, old @page)
    }
  }

  edit detour = @detour else return
  if detour.practice.try_note() is some(evening) { @page = :tried(evening) }
}

pub fn App.ask_for_hint(edit self) {
  claim identical(@page, old @page)

  if edit @detour is some(detour) { detour.practice.ask_for_hint() }
}

// Opens the day that's this many after the one that's open.
pub fn App.step_days(edit self, days: Int) {
  if edit @detour is some(detour) { detour.practice.open_day(detour.practice.at + days) }
}
