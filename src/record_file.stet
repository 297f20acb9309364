// Keeps a reader's record in a file between sittings.
import io
import json
import ./kind { Kind }
import ./record { Outcome, Record }

// Adds the outcomes to what the file holds now, so that two sittings at once both count, and
// returns the result. A missing file is created, and one that isn't a record is left alone.
pub fn add(path: Path, outcomes: [(Kind, Outcome)]) -> Record {
  var updated = Record.new()
  io.update(path, contents => {
    updated = if contents is some(saved) { json.decode_saved<Record>(saved) } else { Record.new() }
    updated.note_all(outcomes)
    json.encode(updated).into_bytes()
  })

  updated
}
