// Finds the places on a page that a typed correction could be meant for. It's given only the text
// that the reader sees, so nothing that it returns can tell her where an error is.
import ./span { Span }
import ./words { Word }

pub data Place {
  // The words that the typed ones would replace.
  span: Span,
  // The part of those that would change. For a word that's put in, that's the gap where it goes.
  change: Span,
}

// Returns the places that need the least change to read as typed, in reading order. A place that
// needs none isn't corrected by those words, and is left out.
pub fn places(text: Str, typed: Str) -> List<Place> {
  search = Search { page: words.split(text), typed: words.keys(typed) }
  if search.typed.is_empty() { return [] }

  var fits = List<Fit>()
  for first in 0..search.page.size { search.extend(Fit { first, end: first }, edit fits) }

  least = fits.map(fit => fit.cost).min() else return []

  // Words that are on the page as typed aren't stretched to fit somewhere else.
  if least > small_edit and is_on_page(text, typed) { return [] }
  merged(fits.filter(fit => fit.cost == least).map(fit => search.place_of(fit)))
}

pub fn is_on_page(text: Str, typed: Str) -> Bool {
  (page, wanted) = (words.keys(text), words.keys(typed))
  for first in 0..=page.size - wanted.size {
    if page[first..first + wanted.size] == wanted { return true }
  }

  false
}

// The cost of respelling, adding or removing a word. Any planted error takes just one of these to
// correct, and nothing costs less, so its place is never passed over for another.
const small_edit = 1

// The cost of putting one word in place of another that it doesn't resemble.
const large_edit = 2

table most_cost(typed_words: Size) -> Int {
  0..=1 => 1
  2..=4 => 2
  else  => 3
}

// The typed words are held as their keys.
type Search { page: List<Word>, typed: List<Text> }

// A way to turn the page's words from `first` up to `end` into the first `used` typed words.
type Fit { first: Size, end: Size, used: Size = 0, cost: Int = 0, change: Span? = none }

fn Fit.after_edit(self, change: Span, cost: Int, page_words: Size, typed_words: Size) -> Fit {
  Fit {
    first: @first,
    end: @end + page_words,
    used: @used + typed_words,
    cost: @cost + cost,
    change: Span { start: @change?.start else change.start, end: change.end },
  }
}

// Adds each way of finishing this fit to `fits`.
fn Search.extend(self, start: Fit, edit fits: List<Fit>) {
  if start.cost > most_cost(@typed.size) { return }

  var fit = start
  while fit.used < @typed.size and fit.end < @page.size and @page[fit.end].key == @typed[fit.used] {
    fit.end += 1
    fit.used += 1
  }

  if fit.used == @typed.size and fit.cost > 0 { return fits.push(fit) }

  word = @page.get(fit.end) else return
  if fit.used == @typed.size {
    // Ending on one of two equal words is a way to ask for the other to go.
    if word.key == @page[fit.end - 1].key { fits.push(fit.after_edit(word.span, small_edit, 1, 0)) }
    return
  }

  cost = if words.resemble(word.key, @typed[fit.used]) { small_edit } else { large_edit }
  @extend(fit.after_edit(word.span, cost, 1, 1), edit fits)

  // Otherwise, a word is only removed or added between two that were typed.
  if fit.used == 0 { return }
  @extend(fit.after_edit(word.span, small_edit, 1, 0), edit fits)
  if fit.used + 1 < @typed.size {
    gap = Span { start: @page[fit.end - 1].span.end, end: word.span.start }
    @extend(fit.after_edit(gap, small_edit, 0, 1), edit fits)
  }
}

fn Search.place_of(self, fit: Fit) -> Place {
  Place {
    span: Span { start: @page[fit.first].span.start, end: @page[fit.end - 1].span.end },
    change: fit.change else panic("a fit that has a cost has a change"),
  }
}

// Two fits that change the same words are one place to the reader.
fn merged(found: [Place]) -> List<Place> {
  var distinct = List<Place>()
  for place in found.sorted_by(each => each.change.start) {
    if edit distinct.last() is some(last) and last.change.overlaps(place.change) {
      last = Place { span: last.span.joined(place.span), change: last.change.joined(place.change) }
    } else {
      distinct.push(place)
    }
  }

  distinct
}
