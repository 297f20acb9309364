// Decides which errors a correction mends, once its place is settled.
import ./kind { Kind }
import ./locate { Edit, Place }
import ./page { Goblin, Page }
import ./span { Span }
import ./words { Mark, Word }

// Typed words have to be right this far to each side of an error. Planted errors are farther apart
// than that, so copying out a second one unnoticed doesn't spoil the correction of the first.
const reach = 2

// Whether the typed words, at this place, are the right ones for an error that's shown at `error`.
pub spec fn is_right_for(
  goblin: Goblin,
  error: Span,
  clean: [Word],
  place: Place,
  typed: [Word],
) -> Bool {
  word = middle_word(clean, goblin.span)
  any change in place.edits {
    undoes(change, goblin.kind, error)
      and has_authors_words(typed, kept_word(change, error), clean, word)
      and (change.action is not :add(_)
        or has_authors_marks(typed, change.typed_before, clean, word))
  }
}

// An error covers one word, or else a missing word and its two neighbors.
pub spec fn middle_word(clean: [Word], span: Span) -> Int {
  first = clean.find_where(word => word.span.overlaps(span)) else clean.size
  first + clean.count(word => word.span.overlaps(span)) / 2
}

spec fn undoes(change: Edit, kind: Kind, error: Span) -> Bool {
  change.span.overlaps(error) and match change.action {
    :insert(offset) => kind is :missing_word and error.start < offset < error.end
    :remove => kind is :doubled_word
    :replace => kind is :lookalike_word | :lookalike_letter | :transposed_letters | :respelled_name
    :add(mark) => kind == kind_without(mark)
  }
}

spec fn kind_without(mark: Mark) -> Kind {
  match mark {
    :full_stop => :missing_full_stop
    :capital => :missing_capital
    :opening_quote | :closing_quote => :missing_quote
  }
}

// The index of the typed word that's left in the error's place.
spec fn kept_word(change: Edit, error: Span) -> Int {
  is_in_second_half = change.span.start + change.span.end >= error.start + error.end
  change.typed_before - if change.action is :remove and is_in_second_half { 1 } else { 0 }
}

spec fn has_authors_words(typed: [Word], at: Int, clean: [Word], word: Int) -> Bool {
  every index, each in typed {
    if at - 2 <= index <= at + 2 {
      clean.get(word + index - at) is some(right) and right.key == each.key
    }
  }
}

// No error puts a mark on the page, so a typed one that isn't the author's is one that she added.
spec fn has_authors_marks(typed: [Word], at: Int, clean: [Word], word: Int) -> Bool {
  every index, each in typed {
    if at - 2 <= index <= at + 2 {
      clean.get(word + index - at) is some(right)
        and every mark in each.marks { right.marks.has(mark) }
    }
  }
}

// Returns the indexes of the errors that these words mend at this place in `page.text()`.
pub fn mended(page: Page, place: Place, typed: Str) -> List<Size> {
  claim every index in result {
    index < page.goblins.size and not page.goblins[index].is_caught
  }

  claim every index, goblin in page.goblins {
    goblin.is_caught
      or result.has(index) == is_right_for(
        goblin,
        page.shown_spans()[index],
        words.split(page.clean),
        place,
        words.split(typed),
      )
  }

  (clean, typed_words, spans) = (words.split(page.clean), words.split(typed), page.shown_spans())
  var indexes = List<Size>()
  for index, goblin in page.goblins {
    invariant every done in indexes { done < index and not page.goblins[done].is_caught }

    if not goblin.is_caught and mends(goblin, spans[index], clean, place, typed_words) {
      indexes.push(index)
    }
  }

  indexes
}

// Whichever place she chooses, she gets no credit for a wrong or missing word without typing it.
pub proof fn credit_needs_the_authors_word(page: Page, typed: Str, place: Place, index: Size) {
  require locate.places(page.text(), typed).has(place), mended(page, place, typed).has(index)
  require page.goblins[index].kind is not :doubled_word

  spec clean = words.split(page.clean)
  spec keys = words.keys(typed)
  claim any key in keys {
    clean.get(middle_word(clean, page.goblins[index].span))?.key == key
  }

  prove every change in place.edits { change.action is :remove or change.typed_before < keys.size }
  prove is_right_for(
    page.goblins[index],
    page.shown_spans()[index],
    clean,
    place,
    words.split(typed),
  )
}

// Nor does she get credit for a missing mark without typing one of its kind on its word. Any that
// she types there is the author's.
pub proof fn credit_needs_the_authors_mark(page: Page, typed: Str, place: Place, index: Size) {
  require locate.places(page.text(), typed).has(place), mended(page, place, typed).has(index)
  require page.goblins[index].kind is :missing_full_stop | :missing_capital | :missing_quote

  spec clean = words.split(page.clean)
  spec kind = page.goblins[index].kind
  claim any word in words.split(typed) {
    clean.get(middle_word(clean, page.goblins[index].span)) is some(right)
      and right.key == word.key
      and (every mark in word.marks { right.marks.has(mark) })
      and any mark in word.marks { kind_without(mark) == kind }
  }

  prove is_right_for(
    page.goblins[index],
    page.shown_spans()[index],
    clean,
    place,
    words.split(typed),
  )
}

fn mends(goblin: Goblin, error: Span, clean: [Word], place: Place, typed: [Word]) -> Bool {
  claim result == is_right_for(goblin, error, clean, place, typed)

  word = word_at_issue(clean, goblin)
  place.edits.any(
    change => undoing_word(change, goblin.kind, error) is some(at)
      and agrees(typed, at, clean, word, goblin.kind.is_missing_mark())
  )
}

fn word_at_issue(clean: [Word], goblin: Goblin) -> Size {
  claim result == middle_word(clean, goblin.span)

  first =
    clean.find_where(word => word.span.overlaps(goblin.span)) else panic("an error covers a word")
  first + clean.count(word => word.span.overlaps(goblin.span)) / 2
}

// Which typed word takes the error's place, if this edit is the one that undoes it. A missing word
// has to go between its neighbors, so one that's typed over a neighbor undoes nothing.
fn undoing_word(change: Edit, kind: Kind, error: Span) -> Int? {
  suits_kind = match kind {
    :missing_word => change.action is :insert(offset) and error.start < offset < error.end
    :doubled_word => change.action is :remove
    :lookalike_word | :lookalike_letter | :transposed_letters | :respelled_name =>
      change.action is :replace
    :missing_full_stop => change.action is :add(:full_stop)
    :missing_capital => change.action is :add(:capital)
    :missing_quote => change.action is :add(:opening_quote | :closing_quote)
  }

  if not suits_kind or not change.span.overlaps(error) { return none }

  // If it's the first copy that's removed, the second may be just past the words that were typed.
  is_second_copy =
    kind is :doubled_word and change.span.start - error.start >= error.end - change.span.end
  if is_second_copy { change.typed_before - 1 } else { change.typed_before }
}

// Whether the typed words around `at` are the clean page's around `word`, and if marks count, have
// none that those lack.
fn agrees(typed: [Word], at: Int, clean: [Word], word: Size, counts_marks: Bool) -> Bool {
  claim result
    == (has_authors_words(typed, at, clean, word)
      and (not counts_marks or has_authors_marks(typed, at, clean, word)))

  for index in max(at - reach, 0)..min(at + reach + 1, typed.size) {
    // One word that differs is enough to break the rule.
    prove clean.get(word + index - at)?.key == typed[index].key
      or not has_authors_words(typed, at, clean, word)

    right = clean.get(word + index - at) else return false
    if right.key != typed[index].key { return false }
    if counts_marks and not typed[index].marks.all(mark => right.marks.has(mark)) { return false }
  }

  true
}
