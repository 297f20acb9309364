import random
import ./helpers { planted_texts, sites_on }
import ./typeset

test "no error makes its line stick out" {
  fits = "X".repeat(62)
  expect planted_texts(:doubled_word, "Go to the\n{fits}") == ["Go to the\nthe {fits}"]
  expect planted_texts(:doubled_word, each("Go to the\n{fits}X", "{fits}X\nthe End")).is_empty()
}

test "the word on either side of a hyphen that ends a line gets no error" {
  clean = "   It was a well-\nknown boat, and the pas-\nsengers knew it."
  sites = Kind.all.flat_map(kind => sites_on(kind, clean))
  expect Set.of(sites.map(site => copy site.goblin.span.in_text(clean))).keys().sorted()
    == ["It", "boat", "knew"]
}

test "nor does a page's first word, if the page before ended in one" {
  expect find(:transposed_letters, "sengers knew", follows_hyphen: true).map(site => site.word)
    == [1]
  expect find(:transposed_letters, "sengers knew", follows_hyphen: false)
    .any(site => site.word == 0)
}

test "a hyphen that didn't fit on its word's line still spares the words beside it" {
  clean = typeset.pages("ab".repeat(33) + "-\nsengers knew")[0]
  expect sites_on(:transposed_letters, clean).map(site => site.word) == [2]
}

// None of these is a common English word, though some differ from one only by accents or an ending.
const drawn_names: List<Text> = ["Cook", "Rose", "Young", "Jo", "J", "Élan", "Đỗ", "Mỹ", "A’isha"]

test "no error changes a name's first spelling, whatever stands around it" (seed: Int) {
  var rng = random.new(seed), prose = ""
  vocabulary = drawn_names + drawn_names.map(name => unicode.lower(name)) + ["The", "of", "Capt"]
  gaps: List<Text> = [" ", ". ", ". ", "; ", ", ", ". “", ".” ", "? ", "\n\n", "’s "]
  for _ in 0..30 {
    prose.add(vocabulary[rng.below(vocabulary.size)] + gaps[rng.below(gaps.size)])
  }

  clean = typeset.pages(prose)[0]
  goblins = Kind.all.flat_map(kind => sites_on(kind, clean)).map(site => site.goblin)
  for name in drawn_names {
    all = words.split(clean)
    first = all.first_where(word => word.text == name or word.text == "{name}’s") else continue
    changes = goblins.filter(goblin => goblin.span.overlaps(first.span))
    expect changes.map(goblin => goblin.wrong).filter(wrong => not wrong.contains(first.text)) == []
  }
}
