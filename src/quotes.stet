// Pairs up the double quotation marks on a page, and leaves one out.
import unicode
import ./candidate { Candidate }
import ./layout
import ./span { Span }
import ./words { Word }

// For each word that opens or closes a quotation, the index of the word at its other end. Both are
// in one paragraph. They're paired by what they touch, since a page may begin inside a quotation.
fn partners(page: [Word]) -> Map<Size, Size> {
  var found = Map<Size, Size>(), unclosed = List<Size>()
  for index, word in page {
    if layout.paragraph_opening(page, index) is not none { unclosed.clear() }
    if word.marks.has(:opening_quote) { unclosed.push(index) }
    if word.marks.has(:closing_quote) and unclosed.pop() is some(first) {
      found[first] = index
      found[index] = first
    }
  }

  found
}

// Leaves out one of a pair of quotation marks. The error takes in the word, its mark and any
// punctuation between them.
pub fn missing_quotes(text: Str, clean: [Word]) -> List<Candidate> {
  other_ends = partners(clean)
  var found = List<Candidate>()
  for index, word in clean {
    partner = other_ends.get(index) else continue
    for mark in word.marks {
      nearest = match mark {
        :opening_quote => quotes_in(text).last_where(each => each.end <= word.span.start)
        :closing_quote => quotes_in(text).first_where(each => each.start >= word.span.end)
        :capital | :full_stop => continue
      }

      // Nobody could put it back if two words ran together, or if another stood in for it.
      quote = nearest else panic("a word's marks are in its text")
      changed = words.split(text[..quote.start] + text[quote.end..])
      if changed.map(each => each.key) != clean.map(each => each.key) { continue }
      if changed[index].marks.has(mark) { continue }

      span = word.span.joined(quote)
      wrong = text[span.start..quote.start] + text[quote.end..span.end]
      found.push(Candidate { word: index, span, wrong, partner })
    }
  }

  found
}

fn quotes_in(text: Str) -> List<Span> {
  unicode.char_indices(text)
    .filter(((_, char)) => words.is_quote(char))
    .map(((start, char)) => Span { start, end: start + char.utf8_size() })
}
