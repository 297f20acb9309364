// The reading of one page, from its first correction to the end.
import ./page { Page }

pub type Stage = reading | finished

pub type Round { pub readonly page: Page, pub readonly stage: Stage = :reading }

pub fn Round.new(take page: Page) -> Round { Round { page } }

pub fn Round.finish(edit self) { @stage = :finished }
