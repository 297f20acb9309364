// The reading of one page, from its first correction to the end.
import ./judge
import ./kind { Kind }
import ./locate { Place }
import ./page { Page }
import ./record { Outcome }

pub type Stage = reading | asking(Question) | finished

// Which of these places the typed words are meant for.
pub data Question { typed: Text, places: List<Place> }

pub type Reply =
  | caught(List<Kind>)
  // A wrong correction gets this whether or not there's an error at its place.
  | false_alarm
  | already_reads_so
  | no_such_place
  | several_places

pub type Round {
  pub readonly page: Page,
  pub readonly stage: Stage = :reading,
  pub readonly false_alarms: Size = 0,
}

pub fn Round.new(take page: Page) -> Round { Round { page } }

pub fn Round.correct(edit self, typed: Str) -> Reply {
  require @stage is :reading

  // With several places, the reader is asked about all of them, and nothing is decided for her.
  spec possible = locate.places((old @page).text(), typed)
  claim (@stage is :asking(_)) == (possible.size > 1)
  claim if @stage is :asking(question) {
    question.places == possible
      and question.typed == typed
      and result is :several_places
      and @page == old @page
      and @false_alarms == old @false_alarms
  }

  text = @page.text()
  places = locate.places(text, typed)
  if places.size > 1 {
    @stage = :asking(Question { typed, places })
    return :several_places
  }

  if places.first() is some(place) { return @apply(place, typed) }
  if locate.is_on_page(text, typed) { :already_reads_so } else { :no_such_place }
}

// Two pages that read the same ask the same question, or none, wherever their errors are.
pub fn question_gives_nothing_away(take first: Page, take second: Page, typed: Str) -> Bool {
  claim result

  if first.text() != second.text() { return true }
  var one = Round.new(first), other = Round.new(second)
  _ = one.correct(typed)
  _ = other.correct(typed)
  one.stage == other.stage
}

// Applies the correction that's being asked about to the place with this index.
pub fn Round.answer(edit self, index: Size) -> Reply {
  :asking(question) = replace(edit @stage, :reading) else panic("there's a question to answer")
  @apply(question.places[index], question.typed)
}

pub fn Round.withdraw_question(edit self) {
  require @stage is :asking(_)

  @stage = :reading
}

// The page only ever changes back to the original, so a wrong correction leaves it as it is.
fn Round.apply(edit self, place: Place, typed: Str) -> Reply {
  mended = judge.mended(@page, place, typed)
  if mended.is_empty() {
    @false_alarms += 1
    return :false_alarm
  }

  for index in mended { @page.undo(index) }
  :caught(mended.map(index => @page.goblins[index].kind))
}

pub fn Round.finish(edit self) { @stage = :finished }

pub fn Round.outcomes(self) -> List<(Kind, Outcome)> {
  @page.goblins.map(
    goblin => (goblin.kind, if goblin.is_caught { Outcome.caught } else { Outcome.missed })
  )
}
