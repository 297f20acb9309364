// Finds the words in a text and their marks, and says which words look alike.
import text_search
import unicode
import ./span { Span }

// A capital counts only as a word's first letter, and a quotation mark only if it's a double one.
pub type Mark = capital | full_stop | opening_quote | closing_quote

pub data Word {
  text: Text,
  span: Span,
  // Words are compared by this, so that nobody has to type capitals, accents or apostrophes.
  key: Text,
  // The white space and punctuation since the word before.
  gap: Text,
  marks: List<Mark>,
}

// A word is a run of letters and digits, which may have apostrophes inside it.
pub fn split(text: Str) -> List<Word> {
  var words = List<Word>(), rest = text
  loop {
    (gap, from_word) = unicode.split_prefix_where(rest, char => not is_letter_or_digit(char))
    (closing, opening) = share_gap(gap, not words.is_empty(), not from_word.is_empty())
    if edit words.last() is some(before) {
      if with_ellipses_as_dots(gap).has('.') { before.marks.push(:full_stop) }
      if has_quote(closing) { before.marks.push(:closing_quote) }
    }

    if from_word.is_empty() { return words }

    (run, _) = unicode.split_prefix_where(from_word, continues_word)
    (word, _) = unicode.split_suffix_where(run, is_apostrophe)
    start = text.size - from_word.size
    var marks = List<Mark>()
    if has_quote(opening) { marks.push(:opening_quote) }
    if unicode.is_upper(word.char_list()[0]) { marks.push(:capital) }
    words.push(Word {
      text: word,
      span: Span { start, end: start + word.size },
      key: key_of(word),
      gap,
      marks,
    })

    rest = from_word[word.size..]
  }
}

// The punctuation in a gap that goes with the word before it, and with the word after.
fn share_gap(gap: Str, has_word_before: Bool, has_word_after: Bool) -> (Str, Str) {
  from gap

  (closing, rest) = unicode.split_prefix_where(gap, char => not char.is_space())
  (_, opening) = unicode.split_suffix_where(gap, char => not char.is_space())
  if not rest.is_empty() or not has_word_before or not has_word_after { return (closing, opening) }

  // It all touches both words, as in `said—"Go` or `"Go"—he`.
  (others, quotes) = unicode.split_suffix_where(gap, is_quote)
  if others.is_empty() { (quotes, others) } else { (others, quotes) }
}

// An ellipsis is three full stops, however it's written.
pub fn with_ellipses_as_dots(text: Str) -> Text { text.replace("…", "...") }

pub fn is_quote(char: Char) -> Bool { char is '"' | '“' | '”' | '„' }

fn has_quote(text: Str) -> Bool { text.char_list().any(is_quote) }

pub fn keys(text: Str) -> List<Text> { split(text).map(word => word.key) }

// Without their apostrophes, these would be words that a lookalike is planted for.
const needs_apostrophe: List<Text> = ["it's", "we're"]

pub fn key_of(word: Str) -> Text {
  visible = unicode.split_where(word, unicode.is_default_ignorable).join("")
  folded = text_search.fold(unicode.nfc(unicode.fold_full(visible)))
  if needs_apostrophe.has(folded) { folded } else { folded.replace("'", "") }
}

fn is_letter_or_digit(char: Char) -> Bool { unicode.is_letter(char) or unicode.is_digit(char) }

fn is_apostrophe(char: Char) -> Bool { char is '\'' | '’' }

// An accent or a vowel sign, which belongs to the letter before it.
pub fn is_accent(char: Char) -> Bool { unicode.category(char) is :nonspacing_mark | :spacing_mark }

fn continues_word(char: Char) -> Bool {
  is_letter_or_digit(char)
    or is_apostrophe(char)
    or is_accent(char)
    or unicode.category(char) is :format
}

// Names, numbers and abbreviations aren't plain. A reader couldn't know that one was wrong.
pub fn is_plain(word: Str) -> Bool {
  word.char_list()
    .all(char => (unicode.is_letter(char) or is_accent(char)) and not unicode.is_upper(char))
}

// Whether two keys differ, but by so little that one could be a slip for the other.
pub fn resemble(first: Str, second: Str) -> Bool {
  (a, b) = (first.char_list(), second.char_list())
  a != b and is_within_slips(a, b, if min(a.size, b.size) <= 3 { 1 } else { 2 })
}

// A slip adds, drops or changes a letter, or swaps two that are side by side.
fn is_within_slips(first: [Char], second: [Char], slips: Size) -> Bool {
  var same: Size = 0
  while same < first.size and same < second.size and first[same] == second[same] { same += 1 }

  (a, b) = (first[same..], second[same..])
  if a.is_empty() or b.is_empty() { return a.size + b.size <= slips }
  if slips == 0 { return false }

  is_swap = a.size >= 2 and b.size >= 2 and a[0] == b[1] and a[1] == b[0]
  is_within_slips(a[1..], b[1..], slips - 1)
    or is_within_slips(a[1..], b, slips - 1)
    or is_within_slips(a, b[1..], slips - 1)
    or (is_swap and is_within_slips(a[2..], b[2..], slips - 1))
}
