import random { Rng }
import ./helpers { change_in, phrases }
import ./locate_model { Model, Offer }

// Each place's words, with brackets around the part that would change.
fn found(text: Str, typed: Str) -> List<Text> {
  places(text, typed).map(place => {
    (span, change) = (place.span, change_in(place))
    "{text[span.start..change.start]}[{change.in_text(text)}]{text[change.end..span.end]}"
  })
}

test "a misspelled word is found by itself or among its neighbors" {
  expect found("She read the lteter twice.", "letter") == ["[lteter]"]
  expect found("She read the lteter twice.", "the letter twice") == ["the [lteter] twice"]
}

test "capitals, punctuation and line breaks needn't be typed" {
  expect found("“Well,” said\nMerian, “yes.”", "well said marian") == ["Well,” said\n[Merian]"]
}

test "a doubled word is found from either side" {
  text = "We went to the\nthe old mill."
  expect found(text, "to the old") == ["to the\n[the] old"]
  expect found(text, "to the") == ["to the\n[the]"]
  expect found(text, "the old") == ["the\n[the] old"]
}

test "a missing word is found between its neighbors, or beside one of them" {
  expect found("He poured two cups strong tea.", "cups of strong") == ["cups[ ]strong"]
  expect found("He poured two cups strong tea.", "two cups of") == ["two [cups]"]
}

test "a word that can go missing is put in at either end, wherever the rest is" {
  expect found("Cat saw a cat eat cat", "a cat") == ["[Cat]", "[cat]"]
  expect found("Cups, two cups of tea, two cups", "two cups of") == ["two [cups]"]
  expect found("the pace a tired horse of hers", "of a") == ["[a]", "[of]"]
}

test "no other word is put in at an end, and none by itself or beside words that aren't there" {
  expect found("Get cat sat.", each("the cat sit", "to", "a cap", "a cat sit")).is_empty()
  expect found("The cat saw the habrour. The end.", "the harbour") == ["the [habrour]"]
}

test "fits are one place if one has all of the other's words, but not if they only share some" {
  expect found("Get at it.", "get a") == ["[Get at]"]
  expect found("Give a boy cat.", "a cat") == ["a [boy cat]"]
  expect found("cat a cat", "a cat a") == ["[cat] a", "a [cat]"]
}

test "fits that only share some words are two places, even if the later changes an earlier word" {
  expect found("Go in, do in, do it.", "go in do it") == ["Go in, do [in]", "[do] in, do it"]
}

test "a place that reads as typed isn't offered for one of its own repeated words" {
  expect found("the man I spoke to to get it", each("to to", "to to get", "spoke to to")).is_empty()
}

test "a long correction is offered where its word could be missing, though another place is closer" {
  typed = "to bed with the old lamp"
  expect found("Bed with the old lmap. To bed with the old lamp.", typed)
    == ["[Bed with the old lmap]"]
  expect found("Bed with the old lmap. To bed with the old lamb.", typed)
    == ["[Bed with the old lmap]", "To bed with the old [lamb]"]
}

test "a long correction isn't stretched over errors that are too close to have been planted" {
  text = "Bed with the old red red lamp. To bed with the old red lamb."
  expect found(text, "to bed with the old red lamp").size == 2
  expect found(text.replace("old ", ""), "to bed with the red lamp")
    == ["To bed with the red [lamb]"]
}

test "every place that's as close is offered, whatever its spelling" {
  expect found("Thier dog sat there, by their door.", "their") == ["[Thier]", "[there]"]
  expect found("She had had to go to\nto bed", each("had", "had to")).size == 1
}

test "more words narrow the places down" {
  text = "We sat there and ate there lunch."
  expect found(text, "their").size == 2 and found(text, "their lunch") == ["[there] lunch"]
}

test "one correction can mend two words" {
  expect found("A lteter came form her unlce", "letter came from") == ["[lteter came form]"]
}

test "words that are far from the page, or already on it, have no place" {
  text = "The ferry left the harbour at six."
  expect found(text, each("", "?!", "goblin", "purple monkeys dance", "the ferry")).is_empty()
  expect is_on_page(text, "the ferry") and not is_on_page(text, "ferry the")
  expect found("", "the").is_empty() and not is_on_page("", "the")
}

test "every place that has the words and lacks one of their marks is found, however many it lacks" {
  text = "It rained. the dog barked at the dog next door."
  expect found(text, "The dog") == ["[the] dog", "[the] dog"]
  expect found(text, "rained. The dog") == ["rained. [the] dog"]
  expect found(text, "barked.") == ["[barked]"]
  expect found(text, `"DOG. BARKED. AT. THE."`) == ["[dog barked at the]"]
}

test "leaving a mark out asks for nothing, and nor does other punctuation" {
  typed = each("youre late said", `"You're late," said`, "late” said", "late; said!", "'late'")
  expect found("“You’re late,” said the boy.", typed).is_empty()
}

test "a place that lacks a mark is offered along with those that need another word" {
  expect found("We sat there, by their door.", "Their") == ["[there]", "[their]"]
  expect found("the cap, the cat, the cot", "The cat.") == ["the [cap]", "[the cat]", "the [cot]"]
}

type Token = to | too | the | then | mill

test "places are in order and apart, even among repeated words" (
  page: List<Token>,
  typed: List<Token>,
) {
  text = page.first_items(40).map(token => token.name).join(" ")
  offered = places(text, typed.first_items(6).map(token => token.name).join(" "))
  for index, place in offered {
    change = change_in(place)
    expect place.span.start <= change.start < change.end <= place.span.end <= text.size
    expect index == 0 or offered[index - 1].span.start < place.span.start
    expect index == 0 or offered[index - 1].span.end < place.span.end
  }

  expect_same_offers(words.keys(text), typed.first_items(6).map(token => copy token.name))
}

test "a first or last word that can go missing has a place wherever the rest stands without it" (
  before: List<Token>,
  rest: List<Token>,
  after: List<Token>,
  goes_first: Bool,
) {
  page = before.last_items(20) + rest.first_items(6) + after.first_items(20)
  (first, end) = (min(before.size, 20), page.size - min(after.size, 20))
  typed = if goes_first { [Token.to] + page[first..end] } else { page[first..end] + [Token.to] }
  if first == end { return }

  text = page.map(token => token.name).join(" ")
  all = words.split(text)
  meant = all[first].span.joined(all[end - 1].span)
  offered = places(text, typed.map(token => token.name).join(" "))
  expect page[max(first - 1, 0)..end] == typed
    or page[first..min(end + 1, page.size)] == typed
    or offered.any(place => place.span.joined(meant) == place.span)
}

fn written(phrase: [Text], marks: [(Size, Text)]) -> Text {
  List
    .filled_by(phrase.size, index => {
      helpers.with_marks(phrase[index], Mark.all.filter(mark => marks.has((index, mark.name))))
    })
    .join(" ")
}

// What the real search offers, in the model's terms.
fn real_offers(model: Model) -> List<Offer> {
  text = written(model.page, model.page_marks)
  all = words.split(text)
  places(text, written(model.typed, model.typed_marks)).map(place => {
    edits = place.edits.map(change => {
      (action, offset) = match change.action {
        :replace => ("replace", change.span.start)
        :remove => ("remove", change.span.start)
        :insert(at) => ("insert", at)
        :add(mark) => ("add {mark.name}", change.span.start)
      }

      locate_model.edit_text(action, words_before(all, offset), change.typed_before)
    })

    (first, end) = (words_before(all, place.span.start), words_before(all, place.span.end))
    Offer { first, end, edits: Set.of(edits) }
  })
}

fn words_before(all: [Word], offset: Size) -> Size { all.count(word => word.span.end <= offset) }

fn expect_same_offers(page: [Text], typed: [Text]) {
  model = Model { page, typed }
  expect real_offers(model) == model.offers()
}

test "the search agrees with the model on every tiny page" {
  vocabulary: List<Text> = ["to", "too", "mill"]
  (page_size, typed_size) = (each(0..=5), each(0..=4))
  for page in phrases(vocabulary, page_size) {
    for typed in phrases(vocabulary, typed_size) { expect_same_offers(page, typed) }
  }
}

// Drops, doubles, adds or changes up to three words.
fn garbled(phrase: [Text], vocabulary: [Text], edit rng: Rng) -> List<Text> {
  var changed = copy phrase
  for _ in 0..min(rng.below(4), phrase.size) {
    (at, other) = (rng.below(changed.size), vocabulary[rng.below(vocabulary.size)])
    match rng.below(4) {
      0 => _ = changed.remove(at)
      1 => changed.insert(at, changed[at])
      2 => changed.insert(at, other)
      else => changed[at] = other
    }
  }

  changed
}

test "the search agrees with the model on a page that has near copies of the correction" (
  seed: Int,
) {
  var rng = random.new(seed)
  vocabulary = rng.sample(helpers.few_words, rng.between(2, 8))
  typed = List.filled_by(rng.between(1, 12), _ => vocabulary[rng.below(vocabulary.size)])
  expect_same_offers(
    garbled(typed, vocabulary, edit rng) + garbled(typed, vocabulary, edit rng),
    typed,
  )
}

test "the search agrees with the model where near copies share some of their words" (seed: Int) {
  var rng = random.new(seed)
  for _ in 0..10 {
    vocabulary: List<Text> = ["form", "from", "mill", "mile", "to"]
    typed = List.filled_by(rng.between(2, 6), _ => vocabulary[rng.below(vocabulary.size)])
    page = typed.first_items(rng.between(1, 5)) + typed.last_items(rng.between(1, 5))
    expect_same_offers(page, typed)
  }
}

test "the search agrees with the model on two lines of the story" (seed: Int) {
  var rng = random.new(seed)
  story = words.keys(helpers.story_pages.join("\n"))
  page = story[rng.below(story.size - 25)..].first_items(25)
  phrase = page[rng.below(page.size)..].first_items(rng.between(1, 8))
  expect_same_offers(page, garbled(phrase, page + short_words.omissible, edit rng))
}

fn drawn_marks(phrase: [Text], edit rng: Rng) -> List<(Size, Text)> {
  var marks = List<(Size, Text)>()
  for index in 0..phrase.size {
    for mark in Mark.all {
      if rng.chance(0.2) { marks.push((index, mark.name)) }
    }
  }

  marks
}

test "the search agrees with the model when there are marks, and they lose it no place" (
  seed: Int,
) {
  var rng = random.new(seed)
  vocabulary = rng.sample(helpers.few_words, rng.between(2, 8))
  typed = List.filled_by(rng.between(1, 8), _ => vocabulary[rng.below(vocabulary.size)])
  page = garbled(typed, vocabulary, edit rng) + garbled(typed, vocabulary, edit rng)
  model = Model {
    page,
    typed,
    page_marks: drawn_marks(page, edit rng),
    typed_marks: drawn_marks(typed, edit rng),
  }

  offers = real_offers(model)
  expect offers == model.offers()
  for plain in real_offers(Model { page, typed }) {
    expect offers.any(offer => {
      (offer.first, offer.end) == (plain.first, plain.end) and offer.edits.has_all(plain.edits)
    })
  }
}

test "words look alike just when the model says so" {
  spellings = [1, 2, 3, 4, 5]
    .flat_map(size => phrases(["a", "b", "é"], size))
    .map(letters => letters.join(""))
  for first in spellings {
    expect spellings.filter(second => words.resemble(first, second))
      == spellings.filter(second => locate_model.look_alike(first, second))
  }
}
