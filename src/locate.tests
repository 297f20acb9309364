// Each place's words, with brackets around the part that would change.
fn found(text: Str, typed: Str) -> List<Text> {
  places(text, typed).map(place => {
    (span, change) = (place.span, place.change)
    "{text[span.start..change.start]}[{change.in_text(text)}]{text[change.end..span.end]}"
  })
}

test "a misspelled word is found by itself or among its neighbors" {
  expect found("She read the lteter twice.", "letter") == ["[lteter]"]
  expect found("She read the lteter twice.", "the letter twice") == ["the [lteter] twice"]
}

test "capitals, punctuation and line breaks needn't be typed" {
  expect found("“Well,” said\nMerian, “yes.”", "well said marian") == ["Well,” said\n[Merian]"]
}

test "a doubled word is found from either side" {
  text = "We went to the\nthe old mill."
  expect found(text, "to the old") == ["to the\n[the] old"]
  expect found(text, "to the") == ["to the\n[the]"]
  expect found(text, "the old") == ["the\n[the] old"]
}

test "a missing word is found between its neighbors, or beside one of them" {
  expect found("He poured two cups strong tea.", "cups of strong") == ["cups[ ]strong"]
  expect found("He poured two cups strong tea.", "two cups of") == ["two cups [strong]"]
}

test "every place that's as close is offered, whatever its spelling" {
  expect found("Thier dog sat there, by their door.", "their") == ["[Thier]", "[there]"]
  expect found("She had had to go to\nto bed", each("had", "had to")).size == 1
}

test "more words narrow the places down" {
  text = "We sat there and ate there lunch."
  expect found(text, "their").size == 2 and found(text, "their lunch") == ["[there] lunch"]
}

test "one correction can mend two words" {
  expect found("A lteter came form her unlce", "letter came from") == ["[lteter came form]"]
}

test "words that are far from the page, or already on it, have no place" {
  text = "The ferry left the harbour at six."
  expect found(text, each("", "?!", "goblin", "purple monkeys dance", "the ferry")).is_empty()
  expect is_on_page(text, "the ferry") and not is_on_page(text, "ferry the")
  expect found("", "the").is_empty() and not is_on_page("", "the")
}

type Token = to | too | the | then | mill

test "places are in order and apart, even among repeated words" (
  page: List<Token>,
  typed: List<Token>,
) {
  text = page.first_items(40).map(token => token.name).join(" ")
  offered = places(text, typed.first_items(6).map(token => token.name).join(" "))
  for index, place in offered {
    expect place.span.start <= place.change.start < place.change.end <= place.span.end <= text.size
    expect index == 0 or offered[index - 1].change.end <= place.change.start
  }
}
