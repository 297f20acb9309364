// Finds the places on a page that a typed correction could be meant for. It's given only the text
// that the reader sees, so nothing that it returns can tell her where an error is.
part slip, proofs/locate

import ./planting
import ./short_words
import ./span { Span }
import ./words { Mark, Word }

// A word is put in at an offset in the text.
pub type Action = replace | remove | insert(offset: Size) | add(Mark)

// One word that's respelled, replaced, removed, put in or given a mark.
pub data Edit {
  action: Action,
  // The page's word. For one that's put in, it's the gap, or at either end, the word beside it.
  span: Span,
  // How many of the typed words come before it.
  typed_before: Size,
}

pub data Place {
  // The words that the typed ones would replace.
  span: Span,
  // The part of those that would change, from the first edit to the last. Marks count only where
  // no word would change.
  change: Span,
  // These come from every way that the typed words fit inside the span.
  edits: List<Edit>,
}

// Returns the places that need the least change to read as typed, and those where the typed
// words could undo planted errors, in reading order. A place that already has the typed words is
// left out, unless it lacks one of their marks.
pub fn places(text: Str, typed: Str) -> List<Place> {
  claim is_in_reading_order(result)

  // Wherever the page is one slip from the typed words, a place is offered that mends that slip.
  spec page = words.split(text)
  spec keys = words.keys(typed)
  claim every slip: Slip {
    if slip.is_between(page, keys) { is_offered(slip, page, result) }
  }

  // A word that's put on the page is one that was typed.
  claim every place in result { are_typed(place.edits, keys.size) }

  // Wherever the page has the typed words and lacks one of their marks, a place is offered that
  // adds it. No place adds a mark that wasn't typed.
  spec marks = words.split(typed).map(word => word.marks)
  claim every lack: Lack {
    if lack.is_between(page, keys, marks) { lack.is_offered(page, result) }
  }

  claim every place in result { add_only_typed_marks(place.edits, marks) }

  typed_marks = words.split(typed).map(word => word.marks)
  search = Search { page: words.split(text), typed: words.keys(typed), typed_marks }
  if search.typed.is_empty() { return [] }

  rewordings = search.rewordings(is_on_page(text, typed))
  to_reword = rewordings.map(fit => Place.new(search.span_of(fit), fit.edits))
  to_mark = search.places_to_mark()
  found = merged(to_reword, to_mark)
  prove every slip: Slip {
    if slip.is_between(page, keys) { is_offered(slip, page, found) }
  } by {
    prove is_offered(slip, page, to_reword)
  }

  search.with_marks(found, rewordings)
}

// The fits that need the least change of words, and those that could undo planted errors.
fn Search.rewordings(self, is_already_on_page: Bool) -> List<Fit> {
  require not @typed.is_empty()
  claim every slip: Slip {
    if slip.is_between(@page, @typed) { @is_found(slip, result) }
  }

  claim are_complete(result, @typed.size)

  var fits = List<Fit>(), undoings = List<Fit>()
  for first in 0..@page.size {
    invariant are_complete(fits, @typed.size) and are_complete(undoings, @typed.size)
    invariant every slip: Slip {
      if slip.first < first and slip.is_between(@page, @typed) {
        @is_found(slip, if slip.kind is :missing { undoings } else { fits })
      }
    }

    @add_close_fits(Fit { first, end: first }, edit fits)
    @add_fits_for_errors(Fit { first, end: first }, edit undoings)
  }

  least = (fits + undoings).map(fit => fit.cost).min() else return []

  // Words that are on the page as typed aren't stretched to fit somewhere else.
  cost = if is_already_on_page { small_edit } else { least }
  offered = fits.filter(fit => fit.cost == cost) + undoings
  offered.filter(fit => not @reads_as_typed(fit))
}

// The places that have the typed words, and lack a mark that was typed.
fn Search.places_to_mark(self) -> List<Place> {
  claim every lack: Lack {
    if lack.is_between(@page, @typed, @typed_marks) { lack.is_offered(@page, result) }
  }

  claim every place in result { @adds_typed_marks(place.edits) }

  var found = List<Place>()
  for first in 0..@page.size {
    invariant every lack: Lack {
      if lack.first < first and lack.is_between(@page, @typed, @typed_marks) {
        lack.is_offered(@page, found)
      }
    }

    fit = @after_equal_words(Fit { first, end: first })
    if fit.used < @typed.size { continue }

    edits = @added_marks(fit)
    if not edits.is_empty() { found.push(Place.new(@span_of(fit), edits)) }
  }

  found
}

// Each place starts and ends later than those before it, so none is a part of another.
spec fn is_in_reading_order(offered: [Place]) -> Bool {
  every index, later in offered {
    every earlier in offered[..index] {
      earlier.span.start < later.span.start and earlier.span.end < later.span.end
    }
  }
}

spec fn are_typed(edits: [Edit], typed_words: Int) -> Bool {
  every change in edits {
    change.action is :remove or change.typed_before < typed_words
  }
}

pub fn is_on_page(text: Str, typed: Str) -> Bool {
  (page, wanted) = (words.keys(text), words.keys(typed))
  for first in 0..=page.size - wanted.size {
    if page[first..first + wanted.size] == wanted { return true }
  }

  false
}

// The cost of respelling, adding or removing a word. Any planted error takes just one of these to
// correct, and nothing costs less, so its place is never passed over for another.
const small_edit = 1

// The cost of putting one word in place of another that it doesn't resemble.
const large_edit = 2

table most_cost(typed_words: Size) -> Int {
  0..=1 => 1
  2..=4 => 2
  else  => 3
}

// The typed words are held as their keys, and their marks.
type Search { page: List<Word>, typed: List<Text>, typed_marks: List<List<Mark>> }
  claim @typed_marks.size == @typed.size

// A way to turn the page's words from `first` up to `end` into the first `used` typed words.
type Fit { first: Size, end: Size, used: Size = 0, cost: Size = 0, edits: List<Edit> = [] }
  claim are_typed(@edits, @used)
  claim every change in @edits { change.action is not :add(_) }

fn Fit.after_edit(self, action: Action, span: Span, cost: Size = small_edit) -> Fit {
  require action is not :add(_)

  Fit {
    first: @first,
    end: if action is :insert(_) { @end } else { @end + 1 },
    used: if action is :remove { @used } else { @used + 1 },
    cost: @cost + cost,
    edits: @edits + [Edit { action, span, typed_before: @used }],
  }
}

fn Search.after_equal_words(self, start: Fit) -> Fit {
  claim result.first == start.first and result.cost == start.cost and result.edits == start.edits
  claim result.end - start.end == result.used - start.used
  claim result.used == start.used or reads(@page, start.end, @typed, start.used, result.used)
  claim result.used >= @typed.size or not has_key(@page, result.end, @typed[result.used])

  var fit = start
  while fit.used < @typed.size and fit.end < @page.size and @page[fit.end].key == @typed[fit.used] {
    fit.end += 1
    fit.used += 1
  }

  fit
}

// Adds each way of finishing this fit that changes few enough words.
fn Search.add_close_fits(self, start: Fit, edit fits: List<Fit>) {
  claim (old fits).is_prefix_of(fits)
  claim if are_complete(old fits, @typed.size) { are_complete(fits, @typed.size) }
  claim if start.cost == 1 and reads(@page, start.end, @typed, start.used, @typed.size) {
    @is_finished_in(start, fits)
  }

  claim every slip: Slip {
    if start.is_start_of(slip) and slip.kind is not :missing and slip.is_between(@page, @typed) {
      @is_found(slip, fits)
    }
  }

  if start.cost > most_cost(@typed.size) { return }

  fit = @after_equal_words(start)
  if fit.used == @typed.size and fit.cost > 0 { return fits.push(fit) }

  word = @page.get(fit.end) else return
  if fit.used == @typed.size {
    // Ending on one of two equal words is a way to ask for the other to go.
    if word.key == @page[fit.end - 1].key { fits.push(fit.after_edit(:remove, word.span)) }
    return
  }

  cost = if words.resemble(word.key, @typed[fit.used]) { small_edit } else { large_edit }
  @add_close_fits(fit.after_edit(:replace, word.span, cost), edit fits)

  // Otherwise, a word is only removed or added between two that were typed.
  if fit.used == 0 { return }
  @add_close_fits(fit.after_edit(:remove, word.span), edit fits)
  if fit.used + 1 < @typed.size {
    gap = Span { start: @page[fit.end - 1].span.end, end: word.span.start }
    @add_close_fits(fit.after_edit(:insert(gap.start), gap), edit fits)
  }
}

// Adds each way of finishing this fit that undoes errors which could have been planted together. A
// missing word may be put back even as the first or last one typed.
// `next_error` is the first typed word that's far enough from the error before.
fn Search.add_fits_for_errors(self, start: Fit, edit fits: List<Fit>, next_error: Size = 0) {
  claim (old fits).is_prefix_of(fits)
  claim if are_complete(old fits, @typed.size) { are_complete(fits, @typed.size) }
  claim if start.cost >= 1 and reads(@page, start.end, @typed, start.used, @typed.size) {
    @is_finished_in(start, fits)
  }

  claim every slip: Slip {
    if start.is_start_of(slip)
        and next_error == 0
        and slip.kind is :missing
        and slip.is_between(@page, @typed) {
      @is_found(slip, fits)
    }
  }

  fit = @after_equal_words(start)
  if fit.used == @typed.size and fit.cost > 0 { return fits.push(fit) }

  wanted = @typed.get(fit.used) else return
  if fit.used < next_error or fit.cost == planting.most_errors * small_edit { return }

  later = fit.used + planting.spacing
  if @omission_at(fit) is some((offset, span)) {
    @add_fits_for_errors(fit.after_edit(:insert(offset), span), edit fits, later)
  }

  word = @page.get(fit.end) else return
  if words.resemble(word.key, wanted) {
    @add_fits_for_errors(fit.after_edit(:replace, word.span), edit fits, later)
  }

  // The word that's doubled is the one before `wanted`. If it's the first that was typed, the
  // reader may just have begun at the second copy.
  if fit.used > max(next_error, 1) and word.key == @typed[fit.used - 1] {
    @add_fits_for_errors(fit.after_edit(:remove, word.span), edit fits, later - 1)
  }
}

// Where the next typed word would go in and what that would change, or none if it can't be missing
// here.
fn Search.omission_at(self, fit: Fit) -> (Size, Span)? {
  wanted = @typed[fit.used]
  if @typed.size == 1 or not short_words.omissible.has(wanted) { return none }

  if fit.used == 0 {
    is_there = fit.end > 0 and @page[fit.end - 1].key == wanted
    first = @page[fit.end].span
    return if is_there { none } else { (first.start, first) }
  }

  before = @page[fit.end - 1].span
  if fit.used + 1 == @typed.size { return (before.end, before) }
  after = try @page.get(fit.end)
  (before.end, Span { start: before.end, end: after.span.start })
}

// Whether the fit's words are part of a stretch of the page that has just the typed ones.
fn Search.reads_as_typed(self, fit: Fit) -> Bool {
  claim every slip: Slip {
    if slip.is_between(@page, @typed) and @is_fit_for(slip, fit) { not result }
  }

  for first in max(fit.end - @typed.size, 0)..=min(fit.first, @page.size - @typed.size) {
    if @after_equal_words(Fit { first, end: first }).used == @typed.size { return true }
  }

  false
}

fn Place.new(span: Span, edits: [Edit]) -> Place {
  Place { span, change: edits[0].span.joined(edits[edits.size - 1].span), edits }
}

fn Search.span_of(self, fit: Fit) -> Span {
  Span { start: @page[fit.first].span.start, end: @page[fit.end - 1].span.end }
}

// Gives each place the marks that the fits inside it add. On a repetitive page, thousands of fits
// may add the same ones.
fn Search.with_marks(self, found: [Place], fits: [Fit]) -> List<Place> {
  claim result.size == found.size
  claim every index, place in result { @is_with_marks(found[index], place) }

  var marked = List<Place>()
  for place in found {
    marked.push(Place { ..place, edits: place.edits + @marks_added_in(place.span, fits) })
  }

  marked
}

fn Search.marks_added_in(self, span: Span, fits: [Fit]) -> List<Edit> {
  claim @adds_typed_marks(result)

  var added = Set<Edit>()
  for fit in fits {
    if span.covers(@span_of(fit)) { added.extend(@added_marks(fit)) }
  }

  added.keys()
}

// An edit for each typed mark that the page lacks, on the words that the fit leaves as they are.
fn Search.added_marks(self, fit: Fit) -> List<Edit> {
  claim @adds_typed_marks(result)
  claim every lack: Lack {
    if fit.edits.is_empty()
        and lack.first == fit.first
        and lack.is_between(@page, @typed, @typed_marks) {
      lack.is_mended_in(@page, result)
    }
  }

  var added = List<Edit>()
  for index, marks in @typed_marks {
    if marks.is_empty() { continue }

    word = @page[fit.word_kept_for(index) else continue]
    lacking = marks.filter(mark => not word.marks.has(mark))
    added += lacking.map(mark => Edit { action: :add(mark), span: word.span, typed_before: index })
  }

  added
}

// The index of the page's word that already reads as this typed one, or none if an edit makes it.
fn Fit.word_kept_for(self, typed: Size) -> Int? {
  claim if @edits.is_empty() { result == @first + typed }

  earlier = @edits.filter(change => change.typed_before <= typed)
  if earlier.any(change => change.typed_before == typed and change.action is not :remove) {
    return none
  }

  @first
    + typed
    + earlier.count(change => change.action is :remove)
    - earlier.count(change => change.action is :insert(_))
}

// Two fits are one place if they change the same words, or if one covers all of the other's. Marks
// change no words, so they never make one place out of two.
fn merged(to_reword: [Place], to_mark: [Place]) -> List<Place> {
  claim is_in_reading_order(result)

  // No edit is lost, and none is made up.
  claim has_edits_of(result, to_reword + to_mark) and has_edits_of(to_reword + to_mark, result)

  found = to_reword + to_mark
  unjoined = to_mark.map(each => Stretch { span: each.span, change: each.change })

  // In this order, a stretch that doesn't come after the last place is covered by it.
  stretches =
    (joined_by_change(to_reword) + unjoined).sorted_by(each => (each.span.start, -each.span.end))

  var distinct = List<Place>()
  for index, next in stretches {
    invariant every place in distinct {
      any stretch in stretches[..index] { stretch.span == place.span }
    }

    invariant every stretch in stretches[..index] {
      any place in distinct { place.span.covers(stretch.span) }
    }

    invariant every place in distinct { place.has_all_inside(found) }

    if distinct.last() is some(last) and not last.span.is_before(next.span) { continue }
    distinct.push(next.with_all_inside(found))
  }

  distinct
}

// The extent of some fits that change the same words.
type Stretch { span: Span, change: Span }

fn joined_by_change(found: [Place]) -> List<Stretch> {
  claim every each in found {
    any stretch in result { stretch.span.covers(each.span) }
  }

  var stretches = List<Stretch>()
  for next in found.sorted_by(each => each.change.start) {
    if stretches.last() is some(last) and last.change.overlaps(next.change) {
      stretches[stretches.size - 1] = Stretch {
        span: last.span.joined(next.span),
        change: last.change.joined(next.change),
      }
    } else {
      stretches.push(Stretch { span: next.span, change: next.change })
    }
  }

  stretches
}

// Two stretches may share all of a fit's words, and then the reader could mean it by either.
fn Stretch.with_all_inside(self, found: [Place]) -> Place {
  claim result.span == @span
  claim result.has_all_inside(found)
  claim every change in result.edits {
    any each in found { each.edits.has(change) }
  }

  var place = Place { span: @span, change: @change, edits: [] }
  for each in found {
    if not @span.covers(each.span) { continue }
    place.change = place.change.joined(each.change)
    place.edits += each.edits
  }

  place
}
