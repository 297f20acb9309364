// Decides which errors a correction mends, once its place is settled.
import ./kind { Kind }
import ./locate { Edit, Place }
import ./page { Goblin, Page }
import ./span { Span }
import ./words { Word }

// Typed words have to be right this far to each side of an error. Planted errors are farther apart
// than that, so copying out a second one unnoticed doesn't spoil the correction of the first.
const reach = 2

// Returns the indexes of the errors that these words mend at this place in `page.text()`.
pub fn mended(page: Page, place: Place, typed: Str) -> List<Size> {
  (clean, typed_keys) = (words.split(page.clean), words.keys(typed))
  var indexes = List<Size>()
  for index, span in page.shown_spans() {
    goblin = page.goblins[index]
    if goblin.is_caught { continue }

    word = word_at_issue(clean, goblin)
    if place.edits.any(
      each => undoing_word(each, goblin.kind, span) is some(at)
        and agrees(typed_keys, at, clean, word)
    ) {
      indexes.push(index)
    }
  }

  indexes
}

// An error covers one word, or else a missing word and its two neighbors.
fn word_at_issue(clean: [Word], goblin: Goblin) -> Size {
  first =
    clean.find_where(word => word.span.overlaps(goblin.span)) else panic("an error covers a word")
  first + clean.count(word => word.span.overlaps(goblin.span)) / 2
}

// Which typed word takes the error's place, if this edit is the one that undoes it. A missing word
// has to go between its neighbors, so one that's typed over a neighbor undoes nothing.
fn undoing_word(change: Edit, kind: Kind, error: Span) -> Int? {
  if not change.span.overlaps(error) { return none }

  at = change.typed_before
  match kind {
    :missing_word => if change.action is :insert(offset) and error.start < offset < error.end {
      at
    } else {
      none
    }
    :doubled_word => {
      if change.action is not :remove { return none }

      // If the second copy stays, it may be just past the words that were typed.
      is_first_copy = change.span.start - error.start < error.end - change.span.end
      if is_first_copy { at } else { at - 1 }
    }
    :lookalike_word | :lookalike_letter | :transposed_letters | :respelled_name => if change.action
        is :replace {
      at
    } else {
      none
    }
  }
}

// Whether the typed words around `at` are the clean page's around `word`.
fn agrees(typed: [Text], at: Int, clean: [Word], word: Size) -> Bool {
  for index in max(at - reach, 0)..min(at + reach + 1, typed.size) {
    right = clean.get(word + index - at) else return false
    if right.key != typed[index] { return false }
  }

  true
}
