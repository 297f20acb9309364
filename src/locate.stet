// Finds the places on a page that a typed correction could be meant for. It's given only the text
// that the reader sees, so nothing that it returns can tell her where an error is.
part locate/fitting, locate/marking, locate/merging, proofs/slip, proofs/lack, proofs/locate

import ./planting
import ./short_words
import ./span { Span }
import ./words { Mark, Word }

// A word is put in at an offset in the text.
pub type Action = replace | remove | insert(offset: Size) | add(Mark)

// One word that's respelled, replaced, removed, put in or given a mark.
pub data Edit {
  action: Action,
  // The page's word. For one that's put in, it's the gap, or at either end, the word beside it.
  span: Span,
  // How many of the typed words come before it.
  typed_before: Size,
}

// What the reader is offered, and what her correction is judged at.
pub data Place {
  // The words that the typed ones would replace.
  span: Span,
  // These come from every way that the typed words fit inside the span.
  edits: List<Edit>,
}

// One way to make some of the page's words read as typed. Several may end up in one Place.
type Proposal { span: Span, edits: List<Edit> }

type Search { page: List<Word>, typed: List<Word> }

// Returns the places that need the least change to read as typed, and those where the typed
// words could undo planted errors, in reading order. A place that already has the typed words is
// left out, unless it lacks one of their marks.
pub fn places(text: Str, typed: Str) -> List<Place> {
  claim is_in_reading_order(result)

  // Wherever the page is one slip from the typed words, a place is offered that mends that slip.
  spec page = words.split(text)
  spec typed_words = words.split(typed)
  claim every slip: Slip {
    if slip.is_between(page, typed_words) { is_offered(slip, page, result) }
  }

  // A word that's put on the page is one that was typed.
  claim every place in result { are_typed(place.edits, typed_words.size) }

  // Wherever the page has the typed words and lacks one of their marks, a place is offered that
  // adds it. No place adds a mark that wasn't typed.
  claim every lack: Lack {
    if lack.is_between(page, typed_words) { lack.is_offered(page, result) }
  }

  claim every place in result { add_only_typed_marks(place.edits, typed_words) }

  search = Search { page: words.split(text), typed: words.split(typed) }
  if search.typed.is_empty() { return [] }

  rewordings = search.rewordings(is_on_page(text, typed))
  to_reword = rewordings.map(fit => Proposal { span: search.span_of(fit), edits: fit.edits })
  found = merged(to_reword, search.proposals_to_mark())
  prove every slip: Slip {
    if slip.is_between(page, typed_words) { is_offered(slip, page, found) }
  } by {
    prove any each in to_reword {
      any change in each.edits { slip.is_mended_by(page, change) }
    }
  }

  search.with_marks(found, rewordings)
}

// Each place starts and ends later than those before it, so none is a part of another.
spec fn is_in_reading_order(offered: [Place]) -> Bool {
  every index, later in offered {
    every earlier in offered[..index] {
      earlier.span.start < later.span.start and earlier.span.end < later.span.end
    }
  }
}

spec fn are_typed(edits: [Edit], typed_words: Int) -> Bool {
  every change in edits {
    change.action is :remove or change.typed_before < typed_words
  }
}

pub fn is_on_page(text: Str, typed: Str) -> Bool {
  (page, wanted) = (words.keys(text), words.keys(typed))
  for first in 0..=page.size - wanted.size {
    if page[first..first + wanted.size] == wanted { return true }
  }

  false
}
