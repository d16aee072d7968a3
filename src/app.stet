// The state of the interface. This module knows nothing about the terminal.
import ./editor { Command, Editor }
import ./practice { PastDay, Practice }
import ./season { Season }

pub type Page = help | writing | knowledge | delivery | ending

pub type Question = quit | next_season

// `editor` has today's draft, and is none once the season is over.
pub type App {
  pub readonly season: Season,
  pub readonly editor: Editor?,
  pub readonly page: Page = :help,
  // While a question is open, the page under it takes no keys.
  pub readonly question: Question? = none,
  past_days: List<PastDay> = [],
  // While this is open it covers `page`, which is where the player comes back to.
  pub practice: Practice? = none,
}
  // The draft is always of today's order.
  claim (@editor is none) == @season.is_over()
  claim if @editor is some(editor) { editor.draft.order == @season.order() }
  // Practice has each day that was played, with the season as it was that morning.
  claim @past_days.size == @season.days.size
  claim every at, day in @past_days { day.real == @season.days[at] and day.morning.days.size == at }
  // Each page has something to show.
  claim match @page {
    :help => true
    :writing | :knowledge => not @season.is_over()
    :delivery => not @season.days.is_empty()
    :ending => @season.is_over()
  }

pub fn App.new(seed: Int) -> App {
  season = Season(seed)
  App { editor: Editor(season.order()), season }
}

pub fn App.start_next_season(edit self) {
  self = App(@season.seed +% 1)
  @go_on()
}

pub fn App.apply(edit self, command: Command) {
  if edit @editor is some(editor) { editor.apply(command) }
}

pub fn App.send(edit self) {
  claim never panics

  // A note that fits is sent as it stands, and its delivery is shown. Any other is only refused.
  claim if old @editor is some(was) and was.draft.sent().size <= (old @season).allowance() {
    @page is :delivery
      and @season.days.size == old @season.days.size + 1
      and @season.days.last() is some(today)
      and today.note.bytes == was.draft.sent()
  } else {
    identical(@season, old @season) and identical(@editor, (old @editor)?.refused())
  }

  // The day is kept for practice, with the season as it stood and the draft that was sent.
  claim every at, day in old @past_days { identical(@past_days[at], day) }
  claim if @past_days.get(old @past_days.size) is some(today) {
    identical(today.morning, old @season) and (old @editor)?.draft == today.draft
  }

  edit editor = @editor else return

  morning = copy @season

  // allow(slow-guard): an order has four lines, and is compared once a day.
  if not @season.send(editor.draft) { return editor.refuse() }
  @past_days.push(PastDay(morning, editor.draft, @season.last_day()))
  @editor = if @season.is_over() { none } else { Editor(@season.order()) }
  @page = :delivery
}

// Whether quitting now would lose a season in progress, or the trimming of its first draft.
pub fn App.has_work_to_lose(self) -> Bool {
  editor = @editor else return false
  not @season.days.is_empty() or editor.draft.kept.has(false)
}

pub fn App.show_last_delivery(edit self) {
  if not @season.days.is_empty() { @page = :delivery }
}

// Opens the last day that was sent.
pub fn App.start_practice(edit self) {
  claim identical(self, App { ..old self, practice: @practice })
  claim if not @season.days.is_empty() {
    @practice is some(practice)
      and identical(practice.days, @past_days)
      and practice.at == @season.days.size - 1
  }

  if not @past_days.is_empty() { @practice = Practice(@past_days, @past_days.size - 1) }
}

pub fn App.show_knowledge(edit self) {
  if not @season.is_over() { @page = :knowledge }
}

pub fn App.is_showing_knowledge(self) -> Bool {
  if @practice is some(practice) { practice.page is :knowledge } else { @page is :knowledge }
}

pub fn App.show_help(edit self) { @page = :help }

pub fn App.go_on(edit self) {
  @page = if @season.is_over() { :ending } else { :writing }
}

pub fn App.ask(edit self, question: Question) { @question = question }

pub fn App.close_question(edit self) { @question = none }
