// The words of the text that could be spelled another way.
fn respelled(text: Str) -> List<Size> {
  page = words.split(text)
  var indexes = List<Size>()
  for index in 0..page.size {
    if not other_spellings(page, index).is_empty() { indexes.push(index) }
  }

  indexes
}

test "a name is respelled only after its first mention" {
  expect respelled("Marian saw Philip, and Philip saw Marian. Marian waved at Ann.") == [4, 6, 7]
}

test "a title shows that a word is a name" {
  expect respelled("Mrs. Connolly sat. Ask Mrs. Connolly.") == [5]
}

test "other words with capitals aren't names" {
  expect respelled(
    each(
      "Nothing moved. Nothing spoke.",
      "Nothing\n   Nothing",
      "The Hall had a hall, said the Hall.",
      "Ask NASA, for NASA knows.",
      "Yes, I'll go, and I'll stay.",
    )
  ).is_empty()
}

test "a possessive keeps its ending" {
  expect other_spellings(words.split("Ask Anna for Anna’s hat"), 3) == ["Ana’s", "Anne’s"]
}

test "a name isn't turned into another that's on the page" {
  expect other_spellings(words.split("Ask Anna, Anne or Anna"), 4) == ["Ana"]
}

test "the other spellings could pass for the name" {
  expect variants("Marian") == ["Merian", "Marrian", "Marion", "Mariann"]
  expect variants("Geoffrey") == ["Geophrey", "Geofrey", "Geoffry"]
  expect variants("Иван") == ["Иваан"]
}
