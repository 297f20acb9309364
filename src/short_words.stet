// Says which short words can be doubled on a page, and which can go missing.
import unicode
import ./candidate { Candidate }
import ./span { Span }
import ./words { Word }

// The eye skips over short words, so only they are doubled.
const longest_doubled_word = 5

const rightly_doubled: List<Text> = [
  "had", "that", "very", "many", "far", "long", "so", "no", "her",
]

// Repeats a word on the other side of the line break that's next to it.
pub fn doubled(clean: [Word]) -> List<Candidate> {
  var found = List<Candidate>()
  for index, word in clean {
    next = clean.get(index + 1) else continue
    if not words.is_plain(word.text) or rightly_doubled.has(word.key) { continue }
    if unicode.grapheme_count(word.text) > longest_doubled_word { continue }

    // A correction takes out the last of several equal words, so that has to be part of the error.
    if word.key == next.key { continue }

    // Nobody could say that "ha ha ha ha" has one too many, or which it is.
    if index >= 2 and clean[index - 2..index].all(earlier => earlier.key == word.key) { continue }

    (start, end) = (word.span.start, word.span.end)
    (span, wrong) = match (word.gap[..], next.gap[..]) {
      (" ", "\n") => (Span { start, end: end + 1 }, "{word.text}\n{word.text} ")
      ("\n", " ") => (Span { start: start - 1, end }, " {word.text}\n{word.text}")
      else => continue
    }

    found.push(Candidate { word: index, span, wrong })
  }

  found
}

// The only words that can go missing.
pub const omissible: List<Text> = ["a", "an", "of", "to"]

// Beside one of these, the sentence may be just as good without the word, as in "all of the".
const excuses_before: List<Text> = [
  "all", "both", "half", "off", "out", "inside", "outside", "up", "down", "on", "over", "help",
  "helped",
]

const excuses_after: List<Text> = [
  "few", "little", "hundred", "thousand", "him", "her", "them", "me", "us",
]

// Leaves out a small word. The error takes in the words on both sides, to have something to show.
pub fn missing(clean: [Word]) -> List<Candidate> {
  var found = List<Candidate>()
  for index, word in clean {
    before = clean.get(index - 1) else continue
    after = clean.get(index + 1) else continue
    if not omissible.has(word.text) or word.gap != " " or after.gap != " " { continue }
    if excuses_before.has(before.key) or excuses_after.has(after.key) { continue }

    // Nobody could say which of two equal words had gone, and "face face" looks like a doubled
    // word.
    if word.key == before.key or word.key == after.key or before.key == after.key { continue }

    span = before.span.joined(after.span)
    found.push(Candidate { word: index, span, wrong: "{before.text} {after.text}" })
  }

  found
}
