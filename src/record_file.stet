// Keeps a reader's record in a file between sittings.
import io
import json
import ./kind { Kind }
import ./record { Outcome, Record }

// Adds the outcomes to the file's record, and returns the result.
pub fn add(path: Path, outcomes: [(Kind, Outcome)]) -> Record {
  update(path, (edit saved) => saved.note_all(outcomes))
}

// Takes the latest miss of this kind out of the file's record, whichever sitting put it there.
pub fn strike(path: Path, kind: Kind) { _ = update(path, (edit saved) => saved.strike(kind)) }

// Changes what the file holds now, so that two sittings at once both count, and returns the result.
// A missing file is created, and one that isn't a record is left alone.
fn update(path: Path, change: readonly fn(edit Record)) -> Record {
  var updated = Record.new()
  io.update(path, contents => {
    updated = if contents is some(saved) { json.decode_saved<Record>(saved) } else { Record.new() }
    change(edit updated)
    json.encode(updated).into_bytes()
  })

  updated
}
