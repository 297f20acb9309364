// Says which full stops, capitals and quotation marks can go missing from a page.
import unicode
import ./candidate { Candidate }
import ./layout
import ./names
import ./span { Span }
import ./words { Word }

// A single letter before a full stop is likely to be an abbreviation.
const shortest_stopped_word = 2

// Leaves out a full stop, but only where the next word's capital shows that one is missing.
pub fn full_stops(clean: [Word]) -> List<Candidate> {
  var found = List<Candidate>()
  for index, word in clean {
    next = clean.get(index + 1) else continue
    space = next.gap.strip_prefix(".") else continue
    if space.is_empty() or not unicode.trim(space).is_empty() { continue }

    letters = word.text.char_list()
    if letters.any(unicode.is_upper) { continue }
    if letters.count(unicode.is_lower) < shortest_stopped_word { continue }

    lower_case = without_capital(next.text) else continue
    if not clean.any(other => other.text == lower_case) { continue }

    span = Span { start: word.span.start, end: word.span.end + 1 }
    found.push(Candidate { word: index, span, wrong: word.text })
  }

  found
}

pub fn capitals(clean: [Word]) -> List<Candidate> {
  var found = List<Candidate>()
  for index, word in clean {
    wrong = without_capital(word.text) else continue
    if can_lose_capital(clean, index) {
      found.push(Candidate { word: index, span: word.span, wrong })
    }
  }

  found
}

// The reader has to be able to tell that a capital is missing, and a name's first spelling has to
// be right.
fn can_lose_capital(clean: [Word], index: Size) -> Bool {
  if names.is_repeated(clean, index) {
    begins_sentence(clean, index) or names.is_surely_name(clean, index)
  } else {
    begins_sentence(clean, index) and not names.may_be_name(clean, index)
  }
}

// Whether the word begins a paragraph, or follows a full stop and white space. An opening quotation
// mark may come before it.
fn begins_sentence(clean: [Word], index: Size) -> Bool {
  if layout.paragraph_opening(clean, index) is some(opening) and opening.char_list().all(may_open) {
    return true
  }

  (gap, _) = unicode.split_suffix_where(clean[index].gap, may_open)

  // A sentence may run on after an ellipsis, whether or not its dots are spaced.
  (punctuation, space) = unicode.split_suffix_where(gap, char => char.is_space())
  dotted = words.with_ellipses_as_dots(punctuation)
  earlier = dotted.strip_suffix(".") else return false
  not space.is_empty() and not unicode.trim(earlier).ends_with(".")
}

fn may_open(char: Char) -> Bool { words.is_quote(char) or char is '\'' | '‘' }

// The word in lower case, if its only capital is its first letter.
fn without_capital(word: Str) -> Text? {
  letters = word.char_list()
  if not unicode.is_upper(letters[0]) or letters[1..].any(unicode.is_upper) { return none }

  // A few capitals, such as ℝ, have no lower case.
  initial = unicode.lower_char(letters[0])
  if initial == letters[0] { none } else { "{initial}{word[letters[0].utf8_size()..]}" }
}

// Leaves out one of a pair of quotation marks. The error takes in the word, its mark and any
// punctuation between them.
pub fn quotes(text: Str, clean: [Word]) -> List<Candidate> {
  other_ends = partners(clean)
  var found = List<Candidate>()
  for index, word in clean {
    partner = other_ends.get(index) else continue
    for mark in word.marks {
      nearest = match mark {
        :opening_quote => quotes_in(text).last_where(each => each.end <= word.span.start)
        :closing_quote => quotes_in(text).first_where(each => each.start >= word.span.end)
        :capital | :full_stop => continue
      }

      // Nobody could put it back if two words ran together, or if another stood in for it.
      quote = nearest else panic("a word's marks are in its text")
      changed = words.split(text[..quote.start] + text[quote.end..])
      if changed.map(each => each.key) != clean.map(each => each.key) { continue }
      if changed[index].marks.has(mark) { continue }

      span = word.span.joined(quote)
      wrong = text[span.start..quote.start] + text[quote.end..span.end]
      found.push(Candidate { word: index, span, wrong, partner })
    }
  }

  found
}

// For each word that opens or closes a quotation, the index of the word at its other end. Both are
// in one paragraph. They're paired by what they touch, since a page may begin inside a quotation.
fn partners(page: [Word]) -> Map<Size, Size> {
  var found = Map<Size, Size>(), unclosed = List<Size>()
  for index, word in page {
    if layout.paragraph_opening(page, index) is not none { unclosed.clear() }
    if word.marks.has(:opening_quote) { unclosed.push(index) }
    if word.marks.has(:closing_quote) and unclosed.pop() is some(first) {
      found[first] = index
      found[index] = first
    }
  }

  found
}

fn quotes_in(text: Str) -> List<Span> {
  unicode.char_indices(text)
    .filter(((_, char)) => words.is_quote(char))
    .map(((start, char)) => Span { start, end: start + char.utf8_size() })
}
