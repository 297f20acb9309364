// Lists the errors of each kind that a clean page has room for.
import unicode
import ./candidate { Candidate }
import ./kind { Kind }
import ./layout { Layout }
import ./missing_marks
import ./misspellings
import ./page { Goblin }
import ./short_words
import ./span { Span }
import ./words { Word }

// A candidate that the page has room for, with the index of any line that it makes wider.
pub data Site { word: Size, widened_line: Size?, partner: Size?, goblin: Goblin }

// `follows_hyphen` says that the page before this one may have ended in the middle of a word.
pub fn find(kind: Kind, text: Str, follows_hyphen: Bool) -> List<Site> {
  claim every site in result { site.goblin.kind == kind and not site.goblin.is_caught }

  // An accent may be saved as a character of its own, which mustn't be misread or respelled apart.
  clean = words.split(text).map(word => Word { ..word, text: unicode.nfc(word.text) })
  page = Layout(text)
  spared = beside_line_end_hyphens(page, clean, follows_hyphen)
  var sites = List<Site>()
  for candidate in take candidates(kind, text, clean) {
    Candidate { word, span, wrong, partner } = take candidate
    if page.sticks_out(span, wrong) or spared.any(each => each.overlaps(span)) { continue }

    widened_line = page.line_widened_by(span, wrong)
    sites.push(Site { word, widened_line, partner, goblin: Goblin { kind, span, wrong } })
  }

  sites
}

fn candidates(kind: Kind, text: Str, clean: [Word]) -> List<Candidate> {
  match kind {
    :doubled_word => short_words.doubled(clean)
    :missing_word => short_words.missing(clean)
    :lookalike_word => misspellings.lookalike_words(text, clean)
    :lookalike_letter => misspellings.lookalike_letters(clean)
    :transposed_letters => misspellings.transposed_letters(clean)
    :respelled_name => misspellings.respelled_names(clean)
    :missing_full_stop => missing_marks.full_stops(clean)
    :missing_capital => missing_marks.capitals(clean)
    :missing_quote => missing_marks.quotes(text, clean)
  }
}

// The word on either side of each hyphen that ends a line. It may be just a part of the author's
// word, and then a reader who typed all of that couldn't catch an error in it.
fn beside_line_end_hyphens(page: Layout, clean: [Word], follows_hyphen: Bool) -> List<Span> {
  var spared = List<Word>()
  if follows_hyphen { spared.extend(clean.first_items(1)) }
  for index, line in page.lines {
    if not page.breaks_word(index) { continue }

    next = clean.count(word => word.span.start < line.end)
    spared.extend(clean[next - 1..].first_items(2))
  }

  spared.map(word => word.span)
}
