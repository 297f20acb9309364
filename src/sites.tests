import random
import ./helpers { planted_texts, sites_on }
import ./typeset

test "a word is doubled only across a line break" {
  expect planted_texts(:doubled_word, "We went to the\nold mill today")
    == ["We went to the\nthe old mill today", "We went to the old\nold mill today"]
}

test "no word is doubled across punctuation or a paragraph, or where that's good English" {
  expect planted_texts(
    :doubled_word,
    each("So be it,\nhe said", "So be it\n   he said", "If she had\nwandered off"),
  ).is_empty()
}

test "no word is doubled in front of its twin" {
  expect planted_texts(:doubled_word, "I spoke to\nto get it") == ["I spoke to to\nto get it"]
  expect planted_texts(:doubled_word, "I SPOKE\nto to get it").is_empty()
}

test "a word that's there three times running isn't doubled" {
  expect planted_texts(:doubled_word, "SHE ha ha ha\nLAUGHED").is_empty()
}

test "a small word is left out, unless the sentence can do without it" {
  expect planted_texts(:missing_word, "All of the cups of tea") == ["All of the cups tea"]
  expect planted_texts(:missing_word, each("to be", "had a few", "what it led to. Then")).is_empty()
}

test "no word is left out from beside its twin, or from between twins" {
  expect planted_texts(:missing_word, each("the man I spoke to to get it", "face to face"))
    .is_empty()
}

test "letters are swapped inside a plain word, if that makes a difference" {
  expect planted_texts(:transposed_letters, "Paris has good bread, 1984")
    == ["Paris has good berad, 1984", "Paris has good braed, 1984"]
  expect planted_texts(:transposed_letters, "créer") == ["cérer"]
}

test "a lookalike word has the page's style of apostrophe" {
  expect planted_texts(:lookalike_word, "I’m your man") == ["I’m you’re man"]
  expect planted_texts(:lookalike_word, "I'm your man") == ["I'm you're man"]
}

test "a letter is misread only in a longer plain word" {
  expect planted_texts(:lookalike_letter, "Emma met a goat at a farm")
    == ["Emma met a goat at a farrn"]
}

test "a name is spelled a second way" {
  expect planted_texts(:respelled_name, "Ask Ann, as Ann knows") == ["Ask Ann, as An knows"]
}

test "no error makes its line stick out" {
  fits = "X".repeat(62)
  expect planted_texts(:doubled_word, "Go to the\n{fits}") == ["Go to the\nthe {fits}"]
  expect planted_texts(:doubled_word, each("Go to the\n{fits}X", "{fits}X\nthe End")).is_empty()
}

test "letters are swapped along with their vowel signs" {
  expect planted_texts(:transposed_letters, "அவர்கள்") == ["அர்வகள்", "அவகர்ள்"]
}

test "a name is respelled though its accent is a character of its own" {
  expect not planted_texts(:respelled_name, "Ask E\u{301}lodie, as E\u{301}lodie knows").is_empty()
}

test "the word on either side of a hyphen that ends a line gets no error" {
  clean = "   It was a well-\nknown boat, and the pas-\nsengers knew it."
  sites = Kind.all.flat_map(kind => sites_on(kind, clean))
  expect Set.of(sites.map(site => copy site.goblin.span.in_text(clean))).keys().sorted()
    == ["It", "boat", "knew"]
}

test "nor does a page's first word, if the page before ended in one" {
  expect find(:transposed_letters, "sengers knew", follows_hyphen: true).map(site => site.word)
    == [1]
  expect find(:transposed_letters, "sengers knew", follows_hyphen: false)
    .any(site => site.word == 0)
}

// None of these is a common English word, though some differ from one only by accents or an ending.
const drawn_names: List<Text> = ["Cook", "Rose", "Young", "Jo", "J", "Élan", "Đỗ", "Mỹ", "A’isha"]

test "no error changes a name's first spelling, whatever stands around it" (seed: Int) {
  var rng = random.new(seed), prose = ""
  vocabulary = drawn_names + drawn_names.map(name => unicode.lower(name)) + ["The", "of", "Capt"]
  gaps: List<Text> = [" ", ". ", ". ", "; ", ", ", ". “", ".” ", "? ", "\n\n", "’s "]
  for _ in 0..30 {
    prose.add(vocabulary[rng.below(vocabulary.size)] + gaps[rng.below(gaps.size)])
  }

  clean = typeset.pages(prose)[0]
  goblins = Kind.all.flat_map(kind => sites_on(kind, clean)).map(site => site.goblin)
  for name in drawn_names {
    all = words.split(clean)
    first = all.first_where(word => word.text == name or word.text == "{name}’s") else continue
    changes = goblins.filter(goblin => goblin.span.overlaps(first.span))
    expect changes.map(goblin => goblin.wrong).filter(wrong => not wrong.contains(first.text)) == []
  }
}

test "a hyphen that didn't fit on its word's line still spares the words beside it" {
  clean = typeset.pages("ab".repeat(33) + "-\nsengers knew")[0]
  expect sites_on(:transposed_letters, clean).map(site => site.word) == [2]
}
