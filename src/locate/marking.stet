// Finds the marks that were typed and that the page lacks.
part of locate

// The stretches of the page that have the typed words, and lack a mark that was typed.
fn Search.proposals_to_mark(self) -> List<Proposal> {
  claim every lack: Lack {
    if lack.is_between(@page, @typed) { lack.is_proposed(@page, result) }
  }

  claim every each in result { @adds_typed_marks(each.edits) }

  var found = List<Proposal>()
  for first in 0..@page.size {
    invariant every lack: Lack {
      if lack.first < first and lack.is_between(@page, @typed) { lack.is_proposed(@page, found) }
    }

    fit = @after_equal_words(Fit { first, end: first })
    if fit.used < @typed.size { continue }

    edits = @added_marks(fit)
    if not edits.is_empty() { found.push(Proposal { span: @span_of(fit), edits }) }
  }

  found
}

// Gives each place the marks that the fits inside it add. On a repetitive page, thousands of fits
// may add the same ones.
fn Search.with_marks(self, found: [Place], fits: [Fit]) -> List<Place> {
  claim result.size == found.size
  claim every index, place in result { @is_with_marks(found[index], place) }

  var marked = List<Place>()
  for place in found {
    marked.push(Place { ..place, edits: place.edits + @marks_added_in(place.span, fits) })
  }

  marked
}

fn Search.marks_added_in(self, span: Span, fits: [Fit]) -> List<Edit> {
  claim @adds_typed_marks(result)

  var added = Set<Edit>()
  for fit in fits {
    if span.covers(@span_of(fit)) { added.extend(@added_marks(fit)) }
  }

  added.keys()
}

// An edit for each typed mark that the page lacks, on the words that the fit leaves as they are.
fn Search.added_marks(self, fit: Fit) -> List<Edit> {
  claim @adds_typed_marks(result)
  claim every lack: Lack {
    if fit.edits.is_empty() and lack.first == fit.first and lack.is_between(@page, @typed) {
      lack.is_mended_in(@page, result)
    }
  }

  var added = List<Edit>()
  for index, typed in @typed {
    if typed.marks.is_empty() { continue }

    word = @page[fit.word_kept_for(index) else continue]
    lacking = typed.marks.filter(mark => not word.marks.has(mark))
    added += lacking.map(mark => Edit { action: :add(mark), span: word.span, typed_before: index })
  }

  added
}

// The index of the page's word that already reads as this typed one, or none if an edit makes it.
fn Fit.word_kept_for(self, typed: Size) -> Int? {
  claim if @edits.is_empty() { result == @first + typed }

  earlier = @edits.filter(change => change.typed_before <= typed)
  if earlier.any(change => change.typed_before == typed and change.action is not :remove) {
    return none
  }

  @first
    + typed
    + earlier.count(change => change.action is :remove)
    - earlier.count(change => change.action is :insert(_))
}
