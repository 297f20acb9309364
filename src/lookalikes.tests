import ./words

test "a word is swapped for each of its lookalikes" {
  expect similar_words("there", "'") == ["their", "three"]
  expect similar_words("its", "’") == ["it’s"] and similar_words("it’s", "’") == ["its"]
  expect similar_words(each("goblin", "There"), "'").is_empty()
}

test "the words of each pair are close enough for a correction to find" {
  for (first, second) in word_pairs {
    expect words.resemble(words.key_of(first), words.key_of(second))
  }
}

test "one letter is misread at a time" { expect misread("mamá") == ["rnamá", "marná"] }
