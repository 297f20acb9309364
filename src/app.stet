// A sitting with one text. This module knows nothing about the screen.
import random { Rng }
import ./kind { Kind }
import ./layout { Layout }
import ./page { Page }
import ./planting
import ./record { Record }
import ./round { Reply, Round }

// What can be looked at once a page is finished.
pub type Tab = errors | original | record

pub type Review =
  | looking_at(Tab)
  // She's asked which miss to strike, and this is her position among those that can be.
  | striking(position: Size)

pub type App {
  // These are frozen because the whole App is copied for each key.
  pages: Frozen<List<Text>>,
  rng: Rng,
  pub readonly page_index: Size,
  pub readonly record: Record,
  pub readonly round: Round,
  // The correction that's being typed, and the reply to the one before.
  pub draft: Text = "",
  pub readonly reply: Reply? = none,
  // Whether her last key asked to finish the page, and she was told that the draft wasn't sent.
  pub readonly is_warned_of_draft: Bool = false,
  // The index of the place that's selected while a question is being asked.
  pub readonly chosen_place: Size = 0,
  pub readonly review: Review = :looking_at(:errors),
  // Why the results of this page, or a strike on it, couldn't be saved.
  pub save_warning: Text? = none,
} where page_index < pages.size
  // Whatever the reader does, the original behind her page is the text's own.
  claim @round.page.clean == @pages.value[@page_index]

pub fn App.new(
  take pages: List<Text>,
  page_index: Size,
  seed: Int,
  take record: Record = Record.new(),
) -> App {
  require page_index < pages.size
  claim result.round.page.clean == pages[page_index]

  var rng = random.new(seed)
  round = Round.new(planted_page(pages, page_index, record, edit rng))
  App { pages: Frozen.of(pages), rng, page_index, record, round }
}

fn planted_page(pages: [Text], index: Size, record: Record, edit rng: Rng) -> Page {
  follows_hyphen = index > 0 and Layout(pages[index - 1]).breaks_last_word()
  planting.plant(pages[index], follows_hyphen, record, edit rng)
}

pub fn App.page_count(self) -> Size { @pages.size }

pub fn App.submit_draft(edit self) {
  if @draft.is_blank() { return }
  @chosen_place = 0
  @note_reply(@round.correct(@draft))
}

// The selection wraps around at each end.
pub fn App.move_chosen_place(edit self, step: Int) {
  :asking(question) = @round.stage else panic("there's a question")
  @chosen_place = (@chosen_place + step).floor_mod(question.places.size)
}

pub fn App.answer_question(edit self) { @note_reply(@round.answer(@chosen_place)) }

pub fn App.withdraw_question(edit self) { @round.withdraw_question() }

// A draft that wasn't judged is kept, so that it can be added to.
fn App.note_reply(edit self, reply: Reply) {
  if reply is :caught(_) | :false_alarm { @draft.clear() }
  @reply = reply
}

// A draft may be a right correction, so she has to ask twice to finish without it.
pub fn App.ask_to_finish(edit self) {
  require @round.stage is :reading
  claim if (old @draft).is_blank() or old @is_warned_of_draft {
    @round.stage is :finished and not @is_warned_of_draft
  } else {
    @is_warned_of_draft and @draft == old @draft and @round == old @round and @record == old @record
  }

  @is_warned_of_draft = not @draft.is_blank() and not @is_warned_of_draft
  if not @is_warned_of_draft { @finish_page() }
}

pub fn App.cancel_draft_warning(edit self) { @is_warned_of_draft = false }

fn App.finish_page(edit self) {
  require @round.stage is :reading

  // Each of the page's errors is remembered once, under its own kind, as caught or missed.
  claim @round.stage is :finished and @round.page == old @round.page
  claim every kind: Kind {
    @record.outcomes(kind)
      == record.remembered((old @record).outcomes(kind), @round.outcomes(), kind)
  }

  @round.finish()
  @record.note_all(@round.outcomes())
  @draft.clear()
  @reply = none
  @look_at(:errors)
}

pub fn App.look_at(edit self, tab: Tab) { @review = :looking_at(tab) }

pub fn App.can_strike(self) -> Bool {
  @review is :looking_at(:errors) and not @round.strikable().is_empty()
}

pub fn App.start_striking(edit self) {
  require @can_strike()

  @review = :striking(0)
}

// This selection wraps around too.
pub fn App.move_chosen_miss(edit self, step: Int) {
  :striking(position) = @review else panic("she's striking")
  @review = :striking((position + step).floor_mod(@round.strikable().size))
}

// The index of the error that's selected while she's striking.
pub fn App.chosen_miss(self) -> Size {
  :striking(position) = @review else panic("she's striking")
  @round.strikable()[position]
}

pub fn App.strike_chosen(edit self) {
  require @review is :striking(_)

  // Just that error is struck, and the record loses a miss of its own kind.
  spec chosen = (old self).chosen_miss()
  claim @round.struck == old @round.struck + [chosen]
  claim @round.page == old @round.page and @round.false_alarms == old @round.false_alarms
  claim record.is_strike(old @record, @record, @round.page.goblins[chosen].kind)

  index = @chosen_miss()
  @round.strike(index)
  @record.strike(@round.page.goblins[index].kind)
  @look_at(:errors)
}

// The first page follows the last, with new errors in it.
pub fn App.turn_page(edit self) {
  @save_warning = none
  next = (@page_index + 1) % @pages.size
  @start_reading(next, planted_page(@pages.value, next, @record, edit @rng))
}

pub fn App.start_reading(edit self, index: Size, take planted: Page) {
  require index < @pages.size
  proved require planted.clean == @pages.value[index]

  @page_index = index
  @round = Round.new(planted)
}
