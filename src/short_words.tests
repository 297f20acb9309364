import ./helpers { planted_texts }

test "a word is doubled only across a line break" {
  expect planted_texts(:doubled_word, "We went to the\nold mill today")
    == ["We went to the\nthe old mill today", "We went to the old\nold mill today"]
}

test "no word is doubled across punctuation or a paragraph, or where that's good English" {
  expect planted_texts(
    :doubled_word,
    each("So be it,\nhe said", "So be it\n   he said", "If she had\nwandered off"),
  ).is_empty()
}

test "no word is doubled in front of its twin" {
  expect planted_texts(:doubled_word, "I spoke to\nto get it") == ["I spoke to to\nto get it"]
  expect planted_texts(:doubled_word, "I SPOKE\nto to get it").is_empty()
}

test "a word that's there three times running isn't doubled" {
  expect planted_texts(:doubled_word, "SHE ha ha ha\nLAUGHED").is_empty()
}

test "a small word is left out, unless the sentence can do without it" {
  expect planted_texts(:missing_word, "All of the cups of tea") == ["All of the cups tea"]
  expect planted_texts(:missing_word, each("to be", "had a few", "what it led to. Then")).is_empty()
}

test "no word is left out from beside its twin, or from between twins" {
  expect planted_texts(:missing_word, each("the man I spoke to to get it", "face to face"))
    .is_empty()
}
