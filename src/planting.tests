import unicode
import ./helpers {
  page_of_every_kind, plant_on, record_of_misses, repetitive_page, sites_on, story_pages,
  test_pages,
}
import ./record_view
import ./typeset

fn planted(clean: Str, seed: Int, record: Record = Record.new()) -> Page {
  var rng = random.new(seed)
  plant_on(clean, record, edit rng)
}

fn Page.count_of(self, kind: Kind) -> Size { @goblins.count(goblin => goblin.kind == kind) }

// How many errors of each kind are planted in this many sittings.
fn totals_of(clean: Str, record: Record, sittings: Size) -> Map<Kind, Int> {
  pages = List.filled_by(sittings, seed => planted(clean, seed, record))
  Map.of(Kind.all, kind => (kind, pages.sum(page => page.count_of(kind))))
}

fn kinds_with_room(clean: Str) -> List<Kind> {
  Kind.all.filter(kind => not sites_on(kind, clean).is_empty())
}

test "a full page gets a handful of errors, each of which changes a word or a mark" (
  seed: Int,
  choice: u8,
) {
  page = planted(story_pages[choice % story_pages.size], seed)
  expect 4 <= page.goblins.size <= 6
  for goblin in page.goblins {
    right = goblin.span.in_text(page.clean)
    expect (words.keys(goblin.wrong) == words.keys(right)) == goblin.kind.is_missing_mark()
    expect goblin.wrong != right
  }
}

test "a page in any language gets a handful too, and has room for transposed letters" (
  seed: Int,
  choice: u8,
) {
  clean = test_pages()[choice % test_pages().size]
  expect planted(clean, seed).goblins.size >= min(4, words.split(clean).size / 15)
  expect not sites_on(:transposed_letters, clean).is_empty()
}

test "a page has room for the same errors however its accents are encoded" (kind: Kind) {
  clean = test_pages()[each(0..test_pages().size)]
  expect wrong_words(kind, unicode.nfd(clean)) == wrong_words(kind, unicode.nfc(clean))
}

fn wrong_words(kind: Kind, clean: Str) -> List<Text> {
  sites_on(kind, clean).map(site => unicode.nfc(site.goblin.wrong))
}

// The index of each error's word. A missing one is the second of the three that its error covers.
fn Page.error_positions(self) -> List<Int> {
  all = words.split(@clean)
  @goblins.map(goblin => {
    first = all.count(word => word.span.end <= goblin.span.start)
    if goblin.kind is :missing_word { first + 1 } else { first }
  })
}

test "errors are five words apart, and together they make no line stick out" (
  seed: Int,
  missed: List<Kind>,
) {
  var rng = random.new(seed)
  for clean in rng.sample(test_pages(), 2) + [repetitive_page(edit rng)] {
    page = plant_on(clean, record_of_misses(missed), edit rng)
    positions = page.error_positions()
    for index in 1..positions.size { expect positions[index] - positions[index - 1] >= 5 }
    expect page.text().lines().filter(line => unicode.display_width(line) > 66) == []
  }
}

test "a line that has room for either of two doubled words doesn't get both" (seed: Int) {
  clean = "GO the\n" + "X ".repeat(30) + "X\nthe END"
  expect sites_on(:doubled_word, clean).size == 2 and planted(clean, seed).goblins.size == 1
}

test "the same page gets fresh errors each time, of every kind" {
  pages = List.filled_by(50, seed => planted(page_of_every_kind, seed))
  expect Set.of(pages.map(page => page.text())).size == 50
  for kind in Kind.all {
    expect pages.any(page => page.goblins.any(goblin => goblin.kind == kind))
  }
}

test "a short page gets an error if it has room, and none if it hasn't" (seed: Int) {
  expect planted("Hello, world.", seed).goblins.size == 1
  expect planted("1 2 3", seed).goblins.is_empty() and planted("* * *", seed).goblins.is_empty()
}

test "any text can be planted and restored" (parts: List<Text>, seed: Int) {
  clean = parts.join(" of the\nold ")
  var page = planted(clean, seed)
  for index in 0..page.goblins.size { page.undo(index) }
  expect page.text() == clean
}

test "the kind that's missed most comes at least twice" (kind: Kind, seed: Int) {
  record = record_of_misses(Kind.all + [kind])
  expect planted(page_of_every_kind, seed, record).count_of(kind) >= 2
}

test "a page with no names drills the kind that's missed next most" (seed: Int) {
  record = record_of_misses([:respelled_name, :respelled_name, :missing_word])
  page = planted(story_pages[0].lower_ascii(), seed, record)
  expect page.count_of(:missing_word) >= 2 and page.goblins.size >= 4
}

test "the more a kind is missed the more it comes up, and the others still do" {
  record = record_of_misses(List.filled(6, Kind.doubled_word) + List.filled(3, Kind.lookalike_word))
  totals = totals_of(page_of_every_kind, record, 100)
  expect totals[:doubled_word] > totals[:lookalike_word]
  for kind, total in totals {
    if record.misses(kind) == 0 { expect 0 < 2 * total < totals[:lookalike_word] }
  }
}

test "a short text still gets other kinds after one has been missed" {
  clean = "Marian thought of asking him whether the crossing was rough."
  pages = List.filled_by(50, seed => planted(clean, seed, record_of_misses([:missing_word])))
  expect pages.any(page => page.count_of(:transposed_letters) > 0)
}

// Each copy of the phrase has room for every kind but a doubled word, which needs a line break.
fn roomy_page(copies: Size) -> Text {
  typeset.pages(`So Anna had a quiet "den" so. `.repeat(copies))[0]
}

test "no kind stops coming up, whatever was missed and however short the page is" (
  missed: List<Kind>,
  seed: Int,
) {
  var rng = random.new(seed)
  clean = roomy_page(rng.between(1, 10))
  expect never_planted(clean, record_of_misses(missed), edit rng) == []
}

// The kinds that the page has room for, and doesn't get in thousands of sittings.
fn never_planted(clean: Str, record: Record, edit rng: Rng) -> List<Kind> {
  var unseen = kinds_with_room(clean)
  for _ in 0..3000 {
    if unseen.is_empty() { break }
    page = plant_on(clean, record, edit rng)
    unseen.retain(kind => page.count_of(kind) == 0)
  }

  unseen
}

test "the kind that's missed next most comes up more than before too" {
  record = record_of_misses([:doubled_word, :doubled_word, :lookalike_word])
  expect record_view.forecast(record) == "Expect more doubled words and lookalike words."
  expect totals_of(story_pages[0], record, 100)[:lookalike_word]
    > totals_of(story_pages[0], Record.new(), 100)[:lookalike_word]
}

test "each kind that the reader is told to expect is on the next page, if it has room" (
  missed: List<Kind>,
  seed: Int,
) {
  record = record_of_misses(missed)
  page = planted(roomy_page(25), seed, record)
  promised = Kind.all.filter(kind => record_view.forecast(record).contains(kind.plural))
  expect promised.filter(kind => page.count_of(kind) == 0) == []
}

test "a quotation never loses both of its marks" (seed: Int) {
  clean = typeset.pages(`"` + "1 ".repeat(90) + `1"`)[0]
  expect sites_on(:missing_quote, clean).size == 2 and planted(clean, seed).goblins.size == 1
}

// A page of the story's words from this one on.
fn short_page(first: Size, size: Size) -> Text {
  typeset.pages(story_pages.join(" ").words().list()[first..first + size].join(" "))[0]
}

test "a short page gets more of both of the kinds that are missed, and still gets the others" {
  set_time_limit(120s)
  clean = short_page(0, each(42, 55))
  record = record_of_misses([:transposed_letters, :transposed_letters, :missing_word])
  (before, after) = (totals_of(clean, Record.new(), 1000), totals_of(clean, record, 1000))
  expect after[:missing_word] > before[:missing_word]
  expect after[:transposed_letters] > before[:transposed_letters]
  expect kinds_with_room(clean).filter(kind => after[kind] == 0) == []
}

// A near thing is counted again, in many more sittings.
fn come_up_more(kinds: [Kind], clean: Str, record: Record) -> Bool {
  [100, 3000].any(sittings => {
    (before, after) = (totals_of(clean, Record.new(), sittings), totals_of(clean, record, sittings))
    kinds.all(kind => after[kind] > before[kind])
  })
}

test "any short page with room for three kinds gets more of the two worst, and loses no kind" (
  seed: Int,
) {
  set_time_limit(120s)
  var rng = random.new(seed)
  clean = short_page(rng.below(750), rng.between(5, 59))
  kinds = kinds_with_room(clean)
  if kinds.size < 3 { return }

  worst = rng.sample(kinds, 2)
  record = record_of_misses(worst.flat_map(kind => List.filled(rng.between(1, 6), kind)))
  expect come_up_more(worst, clean, record)
  expect never_planted(clean, record, edit rng) == []
}

test "a drill on a short page doesn't shut out a kind whose places are all next to its own" (
  seed: Int,
) {
  var rng = random.new(seed)
  clean = typeset.pages(`So Anna had a quiet "den" so.` + " 1".repeat(rng.below(52)))[0]
  missed = rng.sample(kinds_with_room(clean), rng.between(1, 2))
  expect never_planted(clean, record_of_misses(missed), edit rng) == []
}
