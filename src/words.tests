test "punctuation separates words, but an apostrophe inside one doesn't" {
  expect split("'It’s half-past 6'—the boys' tea.").map(word => word.text)
    == ["It’s", "half", "past", "6", "the", "boys", "tea"]
}

test "case, accents, soft hyphens and the style of apostrophe don't count" {
  expect keys("Café CAFE\u{301} ca\u{ad}fe It’s") == ["cafe", "cafe", "cafe", "it's"]
}

test "nor does a joiner that can't be seen, as in Persian" {
  expect keys("می\u{200c}روم") == keys("میروم")
}

test "the words and their gaps make up the text" (text: Text) {
  var joined = ""
  for word in split(text) {
    joined.add(word.gap + word.text)
    expect word.span.in_text(text) == word.text and word.span.end == joined.size
  }

  expect text.starts_with(joined) and split(text[joined.size..]).is_empty()
}

test "a short word may be one slip away, and a longer one two" {
  expect resemble("teh", "the") and resemble("of", "off") and resemble("on", "in")
  expect resemble("there", "their") and resemble("rnorning", "morning")
  expect not resemble("the", "the") and not resemble("was", "saw")
  expect not resemble("passed", "past") and not resemble("their", "the")
}

test "resemblance goes both ways" (first: Text, second: Text) {
  expect resemble(first, second) == resemble(second, first)
}

// Each word that has marks, with their names.
fn marked(text: Str) -> List<Text> {
  split(text)
    .filter(word => not word.marks.is_empty())
    .map(word => "{word.text}: {word.marks.map(mark => mark.name).join(" ")}")
}

test "only a word's first capital is a mark" {
  expect marked("Élodie, NASA and the iPhone") == ["Élodie: capital", "NASA: capital"]
}

test "a full stop belongs to the word before it" {
  expect marked(
    each("go. on", "go.on", "go . on", "(go). on", "go... on", "go… on", "go.", ". go.")
  ) == ["go: full_stop"]
  expect marked(each("go, on!", ".", "")).is_empty()
}

test "a quotation mark opens or closes the word that it touches, whatever its shape" {
  quote = each("\"", "“", "”", "„")
  expect marked(each("late,{quote} said", "late{quote},\nsaid", "late!'{quote}"))
    == ["late: closing_quote"]
  expect marked(each("late, {quote}said", "late\u{a0}{quote}('said", "{quote}—said"))
    == ["said: opening_quote"]
}

test "one that touches two words closes the first, unless only the second is right beside it" {
  expect marked(each(`go"—he`, `go!"—he`, `go"he`)) == ["go: closing_quote"]
  expect marked(`said—"go`) == ["go: opening_quote"]
}

test "a single quotation mark isn't a mark, and nor is a double one that touches no word" {
  expect marked(each("a 'b' ‘c’", `a " b`, `" a "`)).is_empty()
}
