// Fits the typed words to the page's, whatever their marks are.
part of locate

// The cost of respelling, adding or removing a word. Any planted error takes just one of these to
// correct, and nothing costs less, so its place is never passed over for another.
const small_edit = 1

// The cost of putting one word in place of another that it doesn't resemble.
const large_edit = 2

table most_cost(typed_words: Size) -> Int {
  0..=1 => 1
  2..=4 => 2
  else  => 3
}

// A way to turn the page's words from `first` up to `end` into the first `used` typed words.
type Fit { first: Size, end: Size, used: Size = 0, cost: Size = 0, edits: List<Edit> = [] }
  claim are_typed(@edits, @used)
  claim every change in @edits { change.action is not :add(_) }

fn Fit.after_edit(self, action: Action, span: Span, cost: Size = small_edit) -> Fit {
  require action is not :add(_)

  Fit {
    first: @first,
    end: if action is :insert(_) { @end } else { @end + 1 },
    used: if action is :remove { @used } else { @used + 1 },
    cost: @cost + cost,
    edits: @edits + [Edit { action, span, typed_before: @used }],
  }
}

fn Search.span_of(self, fit: Fit) -> Span {
  Span { start: @page[fit.first].span.start, end: @page[fit.end - 1].span.end }
}

// The fits that need the least change of words, and those that could undo planted errors.
fn Search.rewordings(self, is_already_on_page: Bool) -> List<Fit> {
  require not @typed.is_empty()
  claim every slip: Slip {
    if slip.is_between(@page, @typed) { @is_found(slip, result) }
  }

  claim are_complete(result, @typed.size)

  var fits = List<Fit>(), undoings = List<Fit>()
  for first in 0..@page.size {
    invariant are_complete(fits, @typed.size) and are_complete(undoings, @typed.size)
    invariant every slip: Slip {
      if slip.first < first and slip.is_between(@page, @typed) {
        @is_found(slip, if slip.kind is :missing { undoings } else { fits })
      }
    }

    @add_close_fits(Fit { first, end: first }, edit fits)
    @add_fits_for_errors(Fit { first, end: first }, edit undoings)
  }

  least = (fits + undoings).map(fit => fit.cost).min() else return []

  // Words that are on the page as typed aren't stretched to fit somewhere else.
  cost = if is_already_on_page { small_edit } else { least }
  offered = fits.filter(fit => fit.cost == cost) + undoings
  offered.filter(fit => not @reads_as_typed(fit))
}

fn Search.after_equal_words(self, start: Fit) -> Fit {
  claim result.first == start.first and result.cost == start.cost and result.edits == start.edits
  claim result.end - start.end == result.used - start.used
  claim result.used == start.used or reads(@page, start.end, @typed, start.used, result.used)
  claim result.used >= @typed.size or not has_key(@page, result.end, @typed[result.used].key)

  var fit = start
  while fit.used < @typed.size
      and fit.end < @page.size
      and @page[fit.end].key == @typed[fit.used].key {
    fit.end += 1
    fit.used += 1
  }

  fit
}

// Adds each way of finishing this fit that changes few enough words.
fn Search.add_close_fits(self, start: Fit, edit fits: List<Fit>) {
  claim (old fits).is_prefix_of(fits)
  claim if are_complete(old fits, @typed.size) { are_complete(fits, @typed.size) }
  claim if start.cost == 1 and reads(@page, start.end, @typed, start.used, @typed.size) {
    @is_finished_in(start, fits)
  }

  claim every slip: Slip {
    if start.is_start_of(slip) and slip.kind is not :missing and slip.is_between(@page, @typed) {
      @is_found(slip, fits)
    }
  }

  if start.cost > most_cost(@typed.size) { return }

  fit = @after_equal_words(start)
  if fit.used == @typed.size and fit.cost > 0 { return fits.push(fit) }

  word = @page.get(fit.end) else return
  if fit.used == @typed.size {
    // Ending on one of two equal words is a way to ask for the other to go.
    if word.key == @page[fit.end - 1].key { fits.push(fit.after_edit(:remove, word.span)) }
    return
  }

  cost = if words.resemble(word.key, @typed[fit.used].key) { small_edit } else { large_edit }
  @add_close_fits(fit.after_edit(:replace, word.span, cost), edit fits)

  // Otherwise, a word is only removed or added between two that were typed.
  if fit.used == 0 { return }
  @add_close_fits(fit.after_edit(:remove, word.span), edit fits)
  if fit.used + 1 < @typed.size {
    gap = Span { start: @page[fit.end - 1].span.end, end: word.span.start }
    @add_close_fits(fit.after_edit(:insert(gap.start), gap), edit fits)
  }
}

// Adds each way of finishing this fit that undoes errors which could have been planted together. A
// missing word may be put back even as the first or last one typed.
// `next_error` is the first typed word that's far enough from the error before.
fn Search.add_fits_for_errors(self, start: Fit, edit fits: List<Fit>, next_error: Size = 0) {
  claim (old fits).is_prefix_of(fits)
  claim if are_complete(old fits, @typed.size) { are_complete(fits, @typed.size) }
  claim if start.cost >= 1 and reads(@page, start.end, @typed, start.used, @typed.size) {
    @is_finished_in(start, fits)
  }

  claim every slip: Slip {
    if start.is_start_of(slip)
        and next_error == 0
        and slip.kind is :missing
        and slip.is_between(@page, @typed) {
      @is_found(slip, fits)
    }
  }

  fit = @after_equal_words(start)
  if fit.used == @typed.size and fit.cost > 0 { return fits.push(fit) }

  wanted = @typed.get(fit.used)?.key else return
  if fit.used < next_error or fit.cost == planting.most_errors * small_edit { return }

  later = fit.used + planting.spacing
  if @omission_at(fit) is some((offset, span)) {
    @add_fits_for_errors(fit.after_edit(:insert(offset), span), edit fits, later)
  }

  word = @page.get(fit.end) else return
  if words.resemble(word.key, wanted) {
    @add_fits_for_errors(fit.after_edit(:replace, word.span), edit fits, later)
  }

  // The word that's doubled is the one before `wanted`. If it's the first that was typed, the
  // reader may just have begun at the second copy.
  if fit.used > max(next_error, 1) and word.key == @typed[fit.used - 1].key {
    @add_fits_for_errors(fit.after_edit(:remove, word.span), edit fits, later - 1)
  }
}

// Where the next typed word would go in and what that would change, or none if it can't be missing
// here.
fn Search.omission_at(self, fit: Fit) -> (Size, Span)? {
  wanted = @typed[fit.used].key
  if @typed.size == 1 or not short_words.omissible.has(wanted) { return none }

  if fit.used == 0 {
    is_there = fit.end > 0 and @page[fit.end - 1].key == wanted
    first = @page[fit.end].span
    return if is_there { none } else { (first.start, first) }
  }

  before = @page[fit.end - 1].span
  if fit.used + 1 == @typed.size { return (before.end, before) }
  after = try @page.get(fit.end)
  (before.end, Span { start: before.end, end: after.span.start })
}

// Whether the fit's words are part of a stretch of the page that has just the typed ones.
fn Search.reads_as_typed(self, fit: Fit) -> Bool {
  claim every slip: Slip {
    if slip.is_between(@page, @typed) and @is_fit_for(slip, fit) { not result }
  }

  for first in max(fit.end - @typed.size, 0)..=min(fit.first, @page.size - @typed.size) {
    if @after_equal_words(Fit { first, end: first }).used == @typed.size { return true }
  }

  false
}
