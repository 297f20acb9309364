// What the tests of several modules share.
import random { Rng }
import unicode
import ./kind { Kind }
import ./locate { Place }
import ./page { Goblin, Page }
import ./planting
import ./record { Record }
import ./sites
import ./span { Span }
import ./typeset
import ./words

const story: Str = embed "sample.txt"

pub const story_pages: List<Text> = typeset.pages(story)

// The first page has no quotation marks.
pub const page_of_every_kind: Text = story_pages[1]

// A page in which each `(kind, right, wrong)` is planted at the last place that has the right
// words. To pick another place, go on after a bar with the words that follow: "The| letter".
pub fn page_with(clean: Str, errors: [(Kind, Str, Str)]) -> Page {
  var page = Page.new(clean)
  for (kind, pattern, wrong) in errors {
    (right, _) = pattern.cut('|')
    (before, some(_)) =
      clean.cut_last_text(pattern.replace("|", "")) else panic("the page doesn't have {pattern}")

    span = Span { start: before.size, end: before.size + right.size }
    expect page.plant(Goblin { kind, span, wrong })
  }

  page
}

// It reads "at the harbour It did not say".
pub fn harbour_page() -> Page {
  page_with(story_pages[0], [(:missing_full_stop, "harbour.", "harbour")])
}

// These two are for a page that has none before it.
pub fn sites_on(kind: Kind, clean: Str) -> List<sites.Site> {
  sites.find(kind, clean, follows_hyphen: false)
}

pub fn plant_on(clean: Str, record: Record, edit rng: Rng) -> Page {
  planting.plant(clean, follows_hyphen: false, record: record, rng: edit rng)
}

const other_prose = [
  "Élodie était déjà partie quand le café a fermé. Personne n’a revu Élodie, ni son frère, avant l’été. ",
  "Вчера Наташа принесла старые книги, и Наташа долго читала их у самого окна. ",
  "Puis E\u{301}lodie a ferme\u{301} le cafe\u{301}, et E\u{301}lodie s’en est alle\u{301}e. ",
  "यह पुस्तकालय बहुत पुराना है और यहाँ अनेक समाचार पत्र मिलते हैं और सरकारी किताबें भी ",
  "அவர்கள் நேற்று ஒரு புதிய பள்ளிக்கு சென்றார்கள் என்று அவன் சொன்னான் ",
  "나는 어제 도서관에서 재미있는 소설책을 읽었습니다 ",
  "It’s your turn to go to the top of the hill, Anna, and it’s Anna’s turn to sit in a tent. ",
  "“It’s late,” said Anna—“too late to go to the mill.” It was. The boy said, “Go on, Anna”.\n\n",
  "to to too of off of a an a the the then than there their three ",
]

pub fn test_pages() -> List<Text> {
  story_pages + other_prose.flat_map(prose => typeset.pages(prose.repeat(8)))
}

// These resemble each other, or can go missing.
pub const few_words: List<Text> = ["a", "an", "of", "to", "at", "too", "mill", "form"]

// A page of two to eight different words, on which a correction nearly fits in many places.
pub fn repetitive_page(edit rng: Rng) -> Text {
  var vocabulary = copy few_words
  rng.shuffle(edit vocabulary)
  variety = 2 + rng.below(vocabulary.size - 1)
  typeset.pages(List.filled_by(90, _ => vocabulary[rng.below(variety)]).join(" "))[0]
}

// A page of a few words, with capitals and punctuation thrown in anywhere.
pub fn punctuated_page(edit rng: Rng) -> Text {
  vocabulary: List<Text> = ["to", "To", "the", "The", "a", "A", "mill", "Anna", "it’s", "It’s"]
  punctuation: List<Text> = [".", ".", "\"", "“", "”", "'", ",", "—", " ", "\n\n", "…", "..."]
  var prose = ""
  for _ in 0..80 {
    if rng.chance(0.3) { prose.add(punctuation[rng.below(punctuation.size)]) }
    prose.add(vocabulary[rng.below(vocabulary.size)])
    while rng.chance(0.4) { prose.add(punctuation[rng.below(punctuation.size)]) }
    if rng.chance(0.9) { prose.add(" ") }
  }

  typeset.pages(prose)[0]
}

// The word with just these marks.
pub fn with_marks(word: Str, marks: [words.Mark]) -> Text {
  initial = word.first_chars(1)
  (opening, stop, closing) = (
    if marks.has(:opening_quote) { "“" } else { "" },
    if marks.has(:full_stop) { "." } else { "" },
    if marks.has(:closing_quote) { "\"" } else { "" },
  )
  cased = if marks.has(:capital) { unicode.upper(initial) } else { unicode.lower(initial) }
  opening + cased + word[initial.size..] + stop + closing
}

pub fn page_with_site(clean: Str, site: sites.Site) -> Page {
  var page = Page.new(clean)
  expect page.plant(site.goblin)
  page
}

// The text with each error of this kind that it has room for.
pub fn planted_texts(kind: Kind, clean: Str) -> List<Text> {
  sites_on(kind, clean).map(site => page_with_site(clean, site).text())
}

// The words that a span touches, with some more on each side.
fn words_around(text: Str, span: Span, before: Int, after: Int) -> List<words.Word> {
  all = words.split(text)
  first = all.find_where(word => word.span.overlaps(span)) else panic("it touches no word")
  last = all.find_last_where(word => word.span.overlaps(span)) else panic("it touches no word")
  all[max(first - before, 0)..min(last + 1 + after, all.size)]
}

// Those words without their punctuation.
pub fn excerpt(text: Str, span: Span, before: Int, after: Int) -> Text {
  words_around(text, span, before, after).map(word => word.text).join(" ")
}

// Those words just as they're written, from one white space to another.
pub fn passage(text: Str, span: Span, before: Int, after: Int) -> Text {
  around = words_around(text, span, before, after)
  var start = around[0].span.start, end = around[around.size - 1].span.end
  while start > 0 and not text[start - 1].is_space() { start -= 1 }
  while end < text.size and not text[end].is_space() { end += 1 }
  text[start..end].words().list().join(" ")
}

// The author's words around an error, with punctuation only if it's a missing mark.
pub fn right_words(clean: Str, goblin: Goblin, before: Int, after: Int) -> Text {
  if goblin.kind.is_missing_mark() { return passage(clean, goblin.span, before, after) }
  excerpt(clean, goblin.span, before, after)
}

// The part of a place that would change. Marks count only where no word would.
pub fn change_in(place: Place) -> Span {
  of_words = place.edits.filter(change => change.action is not :add(_))
  spans = (if of_words.is_empty() { place.edits } else { of_words }).map(change => change.span)
  var joined = spans[0]
  for span in spans { joined = joined.joined(span) }
  joined
}

// Every phrase of this many words.
pub fn phrases(vocabulary: [Text], size: Size) -> List<List<Text>> {
  if size == 0 { return [[]] }
  phrases(vocabulary, size - 1).flat_map(start => vocabulary.map(word => start + [word]))
}

pub fn without_white_space(text: Str) -> Text { unicode.words(text).join("") }

// A record with one miss for each of these.
pub fn record_of_misses(kinds: [Kind]) -> Record {
  var record = Record.new()
  for kind in kinds { record.note(kind, :missed) }
  record
}

// A record of lookalike words, written as its screen shows them.
pub fn record_of_lookalikes(ticks: Str) -> Record {
  var record = Record.new()
  for tick in ticks.chars {
    record.note(:lookalike_word, if tick == '✓' { :caught } else { :missed })
  }

  record
}
