// Picks out the names on a page, and spells them in other ways.
//
// A capital doesn't show that a word is a name, so there are two tests, and each errs on the side
// of planting nothing. `is_surely_name` allows an error, which would be unfair in any other word,
// so it asks for evidence. `may_be_name` protects a first spelling, so a doubt is enough.
import unicode
import ./words { Word }

const titles: List<Text> = ["Mr", "Mrs", "Ms", "Dr", "St"]
const shortest_name = 3

// Other spellings for the word at this index, if it's a name that the page has already given. So
// the first spelling on a page is always right, and the reader has it to check against.
pub fn other_spellings(page: [Word], index: Size) -> List<Text> {
  if not is_surely_name(page, index) or not is_repeated(page, index) { return [] }

  word = page[index].text
  name = without_possessive(word)

  // A spelling that's already on the page may be somebody else's name.
  variants(name)
    .filter(variant => not page.any(other => without_possessive(other.text) == variant))
    .map(variant => variant + word[name.size..])
}

// Whether the page has already given this word, with or without a possessive ending.
pub fn is_repeated(page: [Word], index: Size) -> Bool {
  name = without_possessive(page[index].text)
  page[..index].any(earlier => without_possessive(earlier.text) == name)
}

// A name has a capital even in the middle of a sentence, and is never written without one.
pub fn is_surely_name(page: [Word], index: Size) -> Bool {
  word = without_possessive(page[index].text)
  letters = word.char_list()
  if letters.size < shortest_name or titles.has(word) { return false }
  if not unicode.is_upper(letters[0]) or not letters[1..].any(unicode.is_lower) { return false }
  if not letters.all(unicode.is_letter) { return false }

  lower_case = unicode.lower(word)
  not page.any(other => other.text == lower_case) and is_ever_mid_sentence(page, word)
}

// Words that often begin a sentence, and are seldom names.
const common_words: List<Text> = unicode.words("""
  a about above after again all also although always an and another any as at because before
  behind below besides between both but by can come could did do does don't down during each even
  every everybody everyone everything far few first for from go had has have he her here his how
  however if in inside instead is it its just last later let look many meanwhile more most much
  must my neither never next no nobody none nor not nothing now of oh on once one only or other
  our out outside over perhaps please several she should since so some somebody someone something
  sometimes soon still such suddenly that the their then there these they this those though three
  through to today tomorrow two under until up was we well were what when where which while who
  why with without would yes yesterday yet you your
  """)
  .map(word => copy word)

const contraction_endings: List<Text> = ["d", "ll", "m", "re", "s", "t", "ve"]

// Whether this capitalized word could be a name. One that only begins sentences looks like any
// other word, so it could be unless it's a common one.
pub fn may_be_name(page: [Word], index: Size) -> Bool {
  word = page[index]
  is_initial = word.text.char_count() == 1 and word.marks.has(:full_stop)
  if is_initial { return true }

  // Accents count here, since "Đỗ" isn't "do".
  spelling = unicode.lower(word.text).replace("’", "'")
  stem = without_contraction(spelling)
  if stem == "i" { return false }

  is_common = common_words.has(spelling) or common_words.has(stem)
  not is_common or is_ever_mid_sentence(page, without_possessive(word.text))
}

// This is the "you" of "you're".
fn without_contraction(word: Str) -> Str {
  from word

  (stem, some(ending)) = word.cut('\'') else return word
  if contraction_endings.has(ending) { stem } else { word }
}

fn without_possessive(word: Str) -> Str {
  from word

  word.trim_suffix("'s").trim_suffix("’s")
}

fn is_ever_mid_sentence(page: [Word], word: Str) -> Bool {
  for index in 1..page.size {
    if without_possessive(page[index].text) == word
        and is_mid_sentence(page[index - 1], page[index]) {
      return true
    }
  }

  false
}

fn is_mid_sentence(before: Word, word: Word) -> Bool {
  gap = word.gap.replace("\n", " ")
  gap == " " or gap == ", " or (gap == ". " and titles.has(before.text))
}

// Spellings that sound much the same.
const sound_alikes: List<(Text, Text)> = [
  ("ph", "f"),
  ("ff", "ph"),
  ("ie", "ei"),
  ("ei", "ie"),
  ("ey", "y"),
  ("ia", "io"),
  ("ee", "ea"),
  ("ck", "k"),
  ("z", "s"),
]

// These are changed only where no other vowel is next to them.
const vowel_changes: List<(Char, Char)> = [
  ('a', 'e'),
  ('e', 'a'),
  ('i', 'y'),
  ('y', 'i'),
  ('o', 'e'),
  ('u', 'o'),
]

// The first letter never changes, since that would make it another name.
fn variants(name: Str) -> List<Text> {
  require name.char_count() >= shortest_name

  letters = name.char_list()
  var found = List<Text>()
  for at in 1..letters.size {
    (head, tail) = (name.first_chars(at), name[name.first_chars(at).size..])
    for (usual, other) in sound_alikes {
      if tail.strip_prefix(usual) is some(rest) { found.push_unique(head + other + rest) }
    }

    for replacement in replacements(letters[at - 1], letters[at], letters.get(at + 1)) {
      found.push_unique(head + replacement + tail[letters[at].utf8_size()..])
    }
  }

  // Those rules are for the Latin alphabet. In any other, a letter can still be doubled.
  if found.is_empty() {
    head = name.first_chars(letters.size - 1)
    found.push("{head}{letters[letters.size - 2]}{name[head.size..]}")
  }

  found
}

// What could be written in place of one letter of a name.
fn replacements(before: Char, letter: Char, after: Char?) -> List<Text> {
  if letter == before { return [""] }

  is_before_vowel = after is some(next) and is_vowel(next)
  if letter is 'l' | 'm' | 'n' | 'r' | 's' | 't'
      and is_vowel(before)
      and (is_before_vowel or after is none) {
    return ["{letter}{letter}"]
  }

  if is_vowel(before) or is_before_vowel { return [] }
  vowel_changes.filter(((usual, _)) => usual == letter).map(((_, other)) => "{other}")
}

fn is_vowel(letter: Char) -> Bool { letter.lower_ascii() is 'a' | 'e' | 'i' | 'o' | 'u' | 'y' }
