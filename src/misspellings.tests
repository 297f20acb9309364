import ./helpers { planted_texts }

test "a lookalike word has the page's style of apostrophe" {
  expect planted_texts(:lookalike_word, "I’m your man") == ["I’m you’re man"]
  expect planted_texts(:lookalike_word, "I'm your man") == ["I'm you're man"]
}

test "a letter is misread only in a longer plain word" {
  expect planted_texts(:lookalike_letter, "Emma met a goat at a farm")
    == ["Emma met a goat at a farrn"]
}

test "letters are swapped inside a plain word, if that makes a difference" {
  expect planted_texts(:transposed_letters, "Paris has good bread, 1984")
    == ["Paris has good berad, 1984", "Paris has good braed, 1984"]
  expect planted_texts(:transposed_letters, "créer") == ["cérer"]
}

test "letters are swapped along with their vowel signs" {
  expect planted_texts(:transposed_letters, "அவர்கள்") == ["அர்வகள்", "அவகர்ள்"]
}

test "a name is spelled a second way" {
  expect planted_texts(:respelled_name, "Ask Ann, as Ann knows") == ["Ask Ann, as An knows"]
}

test "a name is respelled though its accent is a character of its own" {
  expect not planted_texts(:respelled_name, "Ask E\u{301}lodie, as E\u{301}lodie knows").is_empty()
}
