// Lists the errors of each kind that a clean page has room for.
import unicode
import ./candidate { Candidate }
import ./kind { Kind }
import ./layout { Layout }
import ./lookalikes
import ./missing_marks
import ./names
import ./page { Goblin }
import ./span { Span }
import ./words { Word }

// A candidate that the page has room for, with the index of any line that it makes wider.
pub data Site { word: Size, widened_line: Size?, partner: Size?, goblin: Goblin }

// `follows_hyphen` says that the page before this one may have ended in the middle of a word.
pub fn find(kind: Kind, text: Str, follows_hyphen: Bool) -> List<Site> {
  claim every site in result { site.goblin.kind == kind and not site.goblin.is_caught }

  // An accent may be saved as a character of its own, which mustn't be misread or respelled apart.
  clean = words.split(text).map(word => Word { ..word, text: unicode.nfc(word.text) })
  page = Layout(text)
  spared = beside_line_end_hyphens(page, clean, follows_hyphen)
  var sites = List<Site>()
  for candidate in take candidates(kind, text, clean) {
    Candidate { word, span, wrong, partner } = take candidate
    if page.sticks_out(span, wrong) or spared.any(each => each.overlaps(span)) { continue }

    widened_line = page.line_widened_by(span, wrong)
    sites.push(Site { word, widened_line, partner, goblin: Goblin { kind, span, wrong } })
  }

  sites
}

fn candidates(kind: Kind, text: Str, clean: [Word]) -> List<Candidate> {
  match kind {
    :doubled_word => doubled_words(clean)
    :missing_word => missing_words(clean)
    :lookalike_word => lookalike_words(text, clean)
    :lookalike_letter => lookalike_letters(clean)
    :transposed_letters => transposed_letters(clean)
    :respelled_name => respelled_names(clean)
    :missing_full_stop => missing_marks.full_stops(clean)
    :missing_capital => missing_marks.capitals(clean)
    :missing_quote => missing_marks.quotes(text, clean)
  }
}

// The word on either side of each hyphen that ends a line. It may be just a part of the author's
// word, and then a reader who typed all of that couldn't catch an error in it.
fn beside_line_end_hyphens(page: Layout, clean: [Word], follows_hyphen: Bool) -> List<Span> {
  var spared = List<Word>()
  if follows_hyphen { spared.extend(clean.first_items(1)) }
  for index, line in page.lines {
    if not page.breaks_word(index) { continue }

    next = clean.count(word => word.span.start < line.end)
    spared.extend(clean[next - 1..].first_items(2))
  }

  spared.map(word => word.span)
}

// The eye skips over short words, so only they are doubled.
const longest_doubled_word = 5

const rightly_doubled: List<Text> = [
  "had", "that", "very", "many", "far", "long", "so", "no", "her",
]

// Repeats a word on the other side of the line break that's next to it.
fn doubled_words(clean: [Word]) -> List<Candidate> {
  var found = List<Candidate>()
  for index, word in clean {
    next = clean.get(index + 1) else continue
    if not is_plain(word.text) or rightly_doubled.has(word.key) { continue }
    if unicode.grapheme_count(word.text) > longest_doubled_word { continue }

    // A correction takes out the last of several equal words, so that has to be part of the error.
    if word.key == next.key { continue }

    // Nobody could say that "ha ha ha ha" has one too many, or which it is.
    if index >= 2 and clean[index - 2..index].all(earlier => earlier.key == word.key) { continue }

    (start, end) = (word.span.start, word.span.end)
    (span, wrong) = match (word.gap[..], next.gap[..]) {
      (" ", "\n") => (Span { start, end: end + 1 }, "{word.text}\n{word.text} ")
      ("\n", " ") => (Span { start: start - 1, end }, " {word.text}\n{word.text}")
      else => continue
    }

    found.push(Candidate { word: index, span, wrong })
  }

  found
}

// The only words that can go missing.
pub const omissible: List<Text> = ["a", "an", "of", "to"]

// Beside one of these, the sentence may be just as good without the word, as in "all of the".
const excuses_before: List<Text> = [
  "all", "both", "half", "off", "out", "inside", "outside", "up", "down", "on", "over", "help",
  "helped",
]

const excuses_after: List<Text> = [
  "few", "little", "hundred", "thousand", "him", "her", "them", "me", "us",
]

// Leaves out a small word. The error takes in the words on both sides, to have something to show.
fn missing_words(clean: [Word]) -> List<Candidate> {
  var found = List<Candidate>()
  for index, word in clean {
    before = clean.get(index - 1) else continue
    after = clean.get(index + 1) else continue
    if not omissible.has(word.text) or word.gap != " " or after.gap != " " { continue }
    if excuses_before.has(before.key) or excuses_after.has(after.key) { continue }

    // Nobody could say which of two equal words had gone, and "face face" looks like a doubled
    // word.
    if word.key == before.key or word.key == after.key or before.key == after.key { continue }

    span = before.span.joined(after.span)
    found.push(Candidate { word: index, span, wrong: "{before.text} {after.text}" })
  }

  found
}

fn lookalike_words(text: Str, clean: [Word]) -> List<Candidate> {
  apostrophe = if text.contains("’") { "’" } else { "'" }
  respellings(clean, index => lookalikes.similar_words(clean[index].text, apostrophe))
}

fn lookalike_letters(clean: [Word]) -> List<Candidate> {
  respellings(clean, index => misreadings(clean[index].text))
}

fn transposed_letters(clean: [Word]) -> List<Candidate> {
  respellings(clean, index => transpositions(clean[index].text))
}

fn respelled_names(clean: [Word]) -> List<Candidate> {
  respellings(clean, index => names.other_spellings(clean, index))
}

// In a shorter word, a wrong letter is too plain to see.
const shortest_misread_word = 4

fn misreadings(word: Str) -> List<Text> {
  if not is_plain(word) or word.char_count() < shortest_misread_word { return [] }
  lookalikes.misread(word)
}

// Swaps two letters inside a word, each with its marks. With the first and last in place, it still
// reads easily.
fn transpositions(word: Str) -> List<Text> {
  if not is_plain(word) { return [] }

  letters = unicode.graphemes(word).list()
  var spellings = List<Text>()
  for second in 2..letters.size - 1 {
    (head, tail) = (letters[..second - 1].join(""), letters[second + 1..].join(""))
    spellings.push(head + letters[second] + letters[second - 1] + tail)
  }

  spellings
}

// Keeps only the spellings from which a correction would find its way back to their word.
fn respellings(clean: [Word], spellings_at: fn(Size) -> List<Text>) -> List<Candidate> {
  var found = List<Candidate>()
  for index, word in clean {
    for wrong in take spellings_at(index) {
      if words.resemble(words.key_of(wrong), word.key) {
        found.push(Candidate { word: index, span: word.span, wrong })
      }
    }
  }

  found
}

// Names, numbers and abbreviations aren't plain. A reader couldn't know that one was wrong.
fn is_plain(word: Str) -> Bool {
  word.char_list()
    .all(char => (unicode.is_letter(char) or words.is_accent(char)) and not unicode.is_upper(char))
}
