test "punctuation separates words, but an apostrophe inside one doesn't" {
  expect split("'It’s half-past 6'—the boys' tea.").map(word => word.text)
    == ["It’s", "half", "past", "6", "the", "boys", "tea"]
}

test "case, accents, soft hyphens and the style of apostrophe don't count" {
  expect keys("Café CAFE\u{301} ca\u{ad}fe It’s") == ["cafe", "cafe", "cafe", "it's"]
}

test "nor does a joiner that can't be seen, as in Persian" {
  expect keys("می\u{200c}روم") == keys("میروم")
}

test "the words and their gaps make up the text" (text: Text) {
  var joined = ""
  for word in split(text) {
    joined.add(word.gap + word.text)
    expect word.span.in_text(text) == word.text and word.span.end == joined.size
  }

  expect text.starts_with(joined) and split(text[joined.size..]).is_empty()
}

test "a short word may be one slip away, and a longer one two" {
  expect resemble("teh", "the") and resemble("of", "off") and resemble("on", "in")
  expect resemble("there", "their") and resemble("rnorning", "morning")
  expect not resemble("the", "the") and not resemble("was", "saw")
  expect not resemble("passed", "past") and not resemble("their", "the")
}

test "resemblance goes both ways" (first: Text, second: Text) {
  expect resemble(first, second) == resemble(second, first)
}
