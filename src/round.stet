// The reading of one page, from its first correction to the end.
part proofs/round

import ./false_alarm { FalseAlarm }
import ./judge
import ./kind { Kind }
import ./locate { Place }
import ./page { Goblin, Page }
import ./record { Outcome }

pub type Stage = reading | asking(Question) | finished

// Which of these places the typed words are meant for.
pub data Question { typed: Text, places: List<Place> }

pub type Reply =
  | caught(List<Kind>)
  // A wrong correction gets this whether or not there's an error at its place.
  | false_alarm
  | already_reads_so
  | no_such_place
  | several_places

pub type Round {
  pub readonly page: Page,
  pub readonly stage: Stage = :reading,
  // In the order that she raised them.
  pub readonly false_alarms: List<FalseAlarm> = [],
  // The indexes of the errors that she says were still good English, in the order that she said so.
  pub readonly struck: List<Size> = [],
}
  // Only an error that she missed is struck, just once, and not until the page has ended.
  claim @struck.is_empty() or @stage is :finished
  claim every index in @struck {
    @page.goblins.get(index) is some(goblin)
      and not goblin.is_caught
      and @struck.count(each => each == index) == 1
  }

pub fn Round.new(take page: Page) -> Round { Round { page } }

// Just the mended errors were undone, and the reply names them. With none, it's one false alarm, on
// the words of the place that was judged.
pub spec fn is_verdict(
  before: Round,
  after: Round,
  place: Place,
  typed: Str,
  mended: [Size],
  reply: Reply,
) -> Bool {
  goblins = before.page.goblins
  is_undone = after.page.goblins.size == goblins.size and every index, goblin in goblins {
    after.page.goblins[index]
      == Goblin { ..goblin, is_caught: goblin.is_caught or mended.has(index) }
  }

  is_told = if mended.is_empty() {
    reply is :false_alarm
      and after.false_alarms == before.false_alarms + [FalseAlarm { span: place.span, typed }]
  } else {
    false_alarm.are_same_corrections(before.false_alarms, after.false_alarms)
      and reply is :caught(kinds)
      and kinds.size == mended.size
      and every i, index in mended {
        goblins.get(index) is some(goblin) and goblin.kind == kinds[i]
      }
  }

  is_undone and is_told and after.page.clean == before.page.clean
}

pub fn Round.correct(edit self, typed: Str) -> Reply {
  require @stage is :reading

  // With several places, the reader is asked about all of them, and nothing is decided for her.
  spec possible = locate.places((old @page).text(), typed)
  claim (@stage is :asking(_)) == (possible.size > 1)
  claim if @stage is :asking(question) {
    question.places == possible
      and question.typed == typed
      and result is :several_places
      and @page == old @page
      and @false_alarms == old @false_alarms
  }

  // With one place, it's judged there. With none, it costs nothing.
  claim if possible.size == 1 {
    is_verdict(
      old self,
      self,
      possible[0],
      typed,
      judge.mended(old @page, possible[0], typed),
      result,
    )
  }

  claim if possible.is_empty() {
    self == old self and result is :already_reads_so | :no_such_place
  }

  claim @stage is not :finished and @page.clean == old @page.clean

  text = @page.text()
  places = locate.places(text, typed)
  if places.size > 1 {
    @stage = :asking(Question { typed, places })
    return :several_places
  }

  if places.first() is some(place) { return @apply(place, typed) }
  if locate.is_on_page(text, typed) { :already_reads_so } else { :no_such_place }
}

// Applies the correction that's being asked about to the place with this index.
pub fn Round.answer(edit self, index: Size) -> Reply {
  // Only the place that she chose is judged.
  claim old @stage is :asking(asked)
    and is_verdict(
      old self,
      self,
      asked.places[index],
      asked.typed,
      judge.mended(old @page, asked.places[index], asked.typed),
      result,
    )
  claim @stage is :reading and @page.clean == old @page.clean

  :asking(question) = replace(edit @stage, :reading) else panic("there's a question to answer")
  @apply(question.places[index], question.typed)
}

pub fn Round.withdraw_question(edit self) {
  require @stage is :asking(_)
  claim self == Round { ..old self, stage: :reading }

  @stage = :reading
}

// The page only ever changes back to the original, so a wrong correction leaves it as it is.
fn Round.apply(edit self, place: Place, typed: Str) -> Reply {
  require @stage is :reading
  claim is_verdict(old self, self, place, typed, judge.mended(old @page, place, typed), result)
  claim @stage == old @stage

  mended = judge.mended(@page, place, typed)
  if mended.is_empty() {
    @false_alarms.push(FalseAlarm { span: place.span, typed })
    return :false_alarm
  }

  for done, index in mended {
    invariant every i, goblin in old @page.goblins {
      @page.goblins[i] == Goblin { ..goblin, is_caught: goblin.is_caught or mended[..done].has(i) }
    }

    (error, old_text) = (@page.shown_spans()[index], @page.text())
    @page.undo(index)
    @false_alarms = false_alarm.after_catch(@false_alarms, error, old_text, @page.text())
  }

  :caught(mended.map(index => @page.goblins[index].kind))
}

pub fn Round.finish(edit self) {
  claim self == Round { ..old self, stage: :finished }

  @stage = :finished
}

// The indexes of the errors that can be struck now, in reading order.
pub fn Round.strikable(self) -> List<Size> {
  claim every index: Size {
    result.has(index)
      == (@stage is :finished
        and @page.goblins.get(index) is some(goblin)
        and not goblin.is_caught
        and not @struck.has(index))
  }

  var indexes = List<Size>()
  if @stage is not :finished { return indexes }
  for index, goblin in @page.goblins {
    if not goblin.is_caught and not @struck.has(index) { indexes.push(index) }
  }

  indexes
}

pub fn Round.strike(edit self, index: Size) {
  require @strikable().has(index)
  claim @struck == old @struck + [index]
  claim @page == old @page and @stage == old @stage and @false_alarms == old @false_alarms

  @struck.push(index)
}

pub fn Round.outcomes(self) -> List<(Kind, Outcome)> {
  claim result.size == @page.goblins.size
  claim every index, goblin in @page.goblins {
    result[index].0 == goblin.kind and (result[index].1 is :caught) == goblin.is_caught
  }

  @page.goblins.map(
    goblin => (goblin.kind, if goblin.is_caught { Outcome.caught } else { Outcome.missed })
  )
}
