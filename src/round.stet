// The reading of one page, from its first correction to the end.
import ./judge
import ./kind { Kind }
import ./locate { Place }
import ./page { Page }

pub type Stage = reading | finished

pub type Reply =
  | caught(List<Kind>)
  // A wrong correction gets this whether or not there's an error at its place.
  | false_alarm
  | already_reads_so
  | no_such_place
  | several_places

pub type Round {
  pub readonly page: Page,
  pub readonly stage: Stage = :reading,
  pub readonly false_alarms: Size = 0,
}

pub fn Round.new(take page: Page) -> Round { Round { page } }

pub fn Round.correct(edit self, typed: Str) -> Reply {
  require @stage is :reading

  text = @page.text()
  match locate.places(text, typed) {
    [] => if locate.is_on_page(text, typed) { :already_reads_so } else { :no_such_place }
    [place] => @apply(place, typed)
    else => :several_places
  }
}

// The page only ever changes back to the original, so a wrong correction leaves it as it is.
fn Round.apply(edit self, place: Place, typed: Str) -> Reply {
  mended = judge.mended(@page, place, typed)
  if mended.is_empty() {
    @false_alarms += 1
    return :false_alarm
  }

  for index in mended { @page.undo(index) }
  :caught(mended.map(index => @page.goblins[index].kind))
}

pub fn Round.finish(edit self) { @stage = :finished }
