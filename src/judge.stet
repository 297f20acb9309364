// Decides which errors a correction mends, once its place is settled.
import ./locate { Edit, Place }
import ./page { Goblin, Page }
import ./words { Word }

// Typed words have to be right this far to each side of an error. Planted errors are farther apart
// than that, so copying out a second one unnoticed doesn't spoil the correction of the first.
const reach = 2

// Returns the indexes of the errors that these words mend at this place in `page.text()`.
pub fn mended(page: Page, place: Place, typed: Str) -> List<Size> {
  (clean, typed_keys) = (words.split(page.clean), words.keys(typed))
  var indexes = List<Size>()
  for index, span in page.shown_spans() {
    goblin = page.goblins[index]
    if goblin.is_caught { continue }

    word = word_at_issue(clean, goblin)
    if place.edits.any(
      each => each.span.overlaps(span) and restores(clean, word, typed_keys, each)
    ) {
      indexes.push(index)
    }
  }

  indexes
}

// An error covers one word, or else a missing word and its two neighbors.
fn word_at_issue(clean: [Word], goblin: Goblin) -> Size {
  first =
    clean.find_where(word => word.span.overlaps(goblin.span)) else panic("an error covers a word")
  first + clean.count(word => word.span.overlaps(goblin.span)) / 2
}

// Whether this word of the clean page was typed at the edit, with the right words around it.
fn restores(clean: [Word], word: Size, typed: [Text], change: Edit) -> Bool {
  // A word that's removed is between two typed ones, and either may be the one at issue.
  for at in max(change.typed_before - 1, 0)..min(change.typed_before + 1, typed.size) {
    before = min(at, reach)
    nearby = typed[at - before..min(at + reach + 1, typed.size)]
    start = word - before
    end = start + nearby.size
    if 0 <= start and end <= clean.size and clean[start..end].map(each => each.key) == nearby {
      return true
    }
  }

  false
}
