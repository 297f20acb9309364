// Says which words on a page can be spelled wrongly, and how.
import unicode
import ./candidate { Candidate }
import ./lookalikes
import ./names
import ./words { Word }

pub fn lookalike_words(text: Str, clean: [Word]) -> List<Candidate> {
  apostrophe = if text.contains("’") { "’" } else { "'" }
  respellings(clean, index => lookalikes.similar_words(clean[index].text, apostrophe))
}

pub fn lookalike_letters(clean: [Word]) -> List<Candidate> {
  respellings(clean, index => misreadings(clean[index].text))
}

pub fn transposed_letters(clean: [Word]) -> List<Candidate> {
  respellings(clean, index => transpositions(clean[index].text))
}

pub fn respelled_names(clean: [Word]) -> List<Candidate> {
  respellings(clean, index => names.other_spellings(clean, index))
}

// Keeps only the spellings from which a correction would find its way back to their word.
fn respellings(clean: [Word], spellings_at: fn(Size) -> List<Text>) -> List<Candidate> {
  var found = List<Candidate>()
  for index, word in clean {
    for wrong in take spellings_at(index) {
      if words.resemble(words.key_of(wrong), word.key) {
        found.push(Candidate { word: index, span: word.span, wrong })
      }
    }
  }

  found
}

// In a shorter word, a wrong letter is too plain to see.
const shortest_misread_word = 4

fn misreadings(word: Str) -> List<Text> {
  if not words.is_plain(word) or word.char_count() < shortest_misread_word { return [] }
  lookalikes.misread(word)
}

// Swaps two letters inside a word, each with its accents. With the first and last in place, it
// still reads easily.
fn transpositions(word: Str) -> List<Text> {
  if not words.is_plain(word) { return [] }

  letters = unicode.graphemes(word).list()
  var spellings = List<Text>()
  for second in 2..letters.size - 1 {
    (head, tail) = (letters[..second - 1].join(""), letters[second + 1..].join(""))
    spellings.push(head + letters[second] + letters[second - 1] + tail)
  }

  spellings
}
