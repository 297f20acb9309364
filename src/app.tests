// These play whole pages with freshly planted errors, as a reader would.
import unicode
import ./helpers {
  change_in, excerpt, page_with_site, passage, plant_on, punctuated_page, record_of_misses,
  repetitive_page, right_words, sites_on, story_pages, test_pages,
}
import ./kind { Kind }
import ./layout
import ./page { Page }
import ./short_words
import ./span { Span }
import ./typeset
import ./words { Mark }

const mark_kinds: List<Kind> = Kind.all.filter(kind => kind.is_missing_mark())

fn new_app(choice: u8, seed: Int) -> App {
  pages = test_pages()
  App.new(pages, choice % pages.size, seed)
}

// Types a correction, and points to the given span if it's asked where.
fn App.correct_at(edit self, typed: Str, meant: Span) {
  @draft = typed
  @submit_draft()
  :asking(question) = @round.stage else return
  index = question.places.find_where(place => change_in(place).overlaps(meant))
    else return @round.withdraw_question()

  @move_chosen_place(index)
  @answer_question()
}

// Whether these words catch the error with this index, at once or at a place that's offered.
fn catches(page: Page, index: Size, typed: Str) -> Bool {
  var round = Round.new(page)
  _ = round.correct(typed)
  :asking(question) = round.stage else return round.page.goblins[index].is_caught
  for choice in 0..question.places.size {
    var answered = copy round
    _ = answered.answer(choice)
    if answered.page.goblins[index].is_caught { return true }
  }

  false
}

test "every error can be caught by its right words, in any order" (choice: u8, seed: Int) {
  var app = new_app(choice, seed), rng = random.new(seed)
  var order = List.filled_by(app.round.page.goblins.size, index => index)
  rng.shuffle(edit order)
  for index in order {
    page = app.round.page
    typed = right_words(page.clean, page.goblins[index], rng.below(3), rng.below(3))
    app.correct_at(typed, page.shown_spans()[index])
    expect app.reply == :caught([page.goblins[index].kind])
    expect app.round.page.goblins[index].is_caught
  }

  expect app.round.page.text() == app.round.page.clean and app.round.false_alarms.size == 0
}

// These include "to bed", "to wind the", "had drawn a", "to mind" and "pace of".
test "each word that can go missing from the story is caught with neighbors on just one side" {
  clean = story_pages[each(0..story_pages.size)]
  (before, after) = each((0, 1), (1, 0), (0, 2), (2, 0))
  for site in sites_on(:missing_word, clean) {
    typed = excerpt(clean, words.split(clean)[site.word].span, before, after)
    expect catches(page_with_site(clean, site), 0, typed)
  }
}

test "a missing word is caught with any of its neighbors, whatever else is on the page" (
  seed: Int,
) {
  var rng = random.new(seed)
  pages = test_pages()
  clean = if rng.chance(0.5) { repetitive_page(edit rng) } else { pages[rng.below(pages.size)] }
  page = plant_on(clean, record_of_misses([:missing_word]), edit rng)
  all = words.split(clean)
  for index, goblin in page.goblins {
    if goblin.kind != :missing_word { continue }
    missing = all.filter(word => word.span.overlaps(goblin.span))[1]

    // The longer corrections take in other errors, up to all that the page has.
    (few, many) = (1 + rng.below(8), 1 + rng.below(all.size))
    for (before, after) in [(0, 1), (1, 0), (0, few), (few, 0), (1, few), (0, many), (many, many)] {
      typed = excerpt(clean, missing.span, before, after)
      expect catches(page, index, typed)
    }
  }
}

// A page that says one of the story's lines over and over.
fn refrain_page(edit rng: Rng) -> Text {
  lines = story_pages.join("\n").lines()
  typeset.pages("{lines[rng.below(lines.size)]} ".repeat(6))[0]
}

// Only a word beyond a doubled one shows that its other copy was left out on purpose.
fn words_beyond(kind: Kind, edit rng: Rng) -> Int {
  rng.between(if kind is :doubled_word { 1 } else { 0 }, 2)
}

test "any stretch of the author's words catches every error in it, however many" (seed: Int) {
  var rng = random.new(seed)
  for clean in rng.sample(test_pages(), 1) + [refrain_page(edit rng), repetitive_page(edit rng)] {
    page = plant_on(clean, Record.new(), edit rng)
    if page.goblins.is_empty() { continue }

    first = rng.below(page.goblins.size)
    last = rng.between(first, page.goblins.size - 1)
    stretch = page.goblins[first].span.joined(page.goblins[last].span)

    before = words_beyond(page.goblins[first].kind, edit rng)
    after = words_beyond(page.goblins[last].kind, edit rng)
    (bare, as_written) =
      (excerpt(clean, stretch, before, after), passage(clean, stretch, before, after))
    for index in first..=last {
      expect catches(page, index, as_written)
      expect page.goblins[index].kind.is_missing_mark() or catches(page, index, bare)
    }
  }
}

test "any error that a repetitive page has room for is caught by its right words" (seed: Int) {
  var rng = random.new(seed)
  clean = repetitive_page(edit rng)
  for kind in Kind.all {
    site = rng.choice(sites_on(kind, clean)) else continue
    typed = right_words(clean, site.goblin, rng.below(3), rng.below(3))
    expect catches(page_with_site(clean, site), 0, typed)
  }
}

// A word as it's typed in haste. Only "it's" would be another word without its apostrophe.
fn hastily(word: Str) -> Text {
  decomposed = unicode.nfd(unicode.lower(word))
  pieces = unicode.split_where(decomposed, char => char is '\'' | '’' | '\u{300}'..='\u{36f}')
  if pieces == ["it", "s"] { "it's" } else { pieces.join("") }
}

test "without capitals, accents or apostrophes, every error but a missing mark is caught" {
  clean = test_pages()[each(0..test_pages().size)]
  for site in Kind.all.flat_map(kind => sites_on(kind, clean)) {
    right = excerpt(clean, site.goblin.span, 1, 1)
    typed = right.words().map(word => hastily(word)).join(" ")
    if typed != right {
      expect catches(page_with_site(clean, site), 0, typed) != site.goblin.kind.is_missing_mark()
    }
  }
}

test "a wrong word in an error's place doesn't catch it" (choice: u8, seed: Int) {
  var app = new_app(choice, seed), rng = random.new(seed)
  page = app.round.page
  for index, span in page.shown_spans() {
    wrong = page.goblins[index].wrong.trim()
    typed = excerpt(page.text(), span, rng.below(3), 0) + if rng.chance(0.5) { "q" } else { " q" }
    app.correct_at(typed, span)
    app.correct_at("q{wrong}", span)
  }

  expect app.round.page == page
}

test "only the word that's typed in an error's place counts, though the phrase is repeated" (
  kind: Kind,
  seed: Int,
) {
  var rng = random.new(seed)
  lines = story_pages.join("\n").lines()
  line = lines[rng.below(lines.size)]
  clean = "{line}\n{line}"
  site = rng.choice(sites_on(kind, clean)) else return
  page = page_with_site(clean, site)

  right = words.split(clean)[site.word]
  for word in short_words.omissible + [right.text, "{right.text}q"] {
    typed = clean[..right.span.start] + word + clean[right.span.end..]
    expect catches(page, 0, typed) == (word == right.text)
  }
}

test "false alarms don't affect what's planted next" (choice: u8, seed: Int) {
  var careful = new_app(choice, seed), hasty = copy careful
  page = hasty.round.page
  for span in page.shown_spans() {
    hasty.correct_at(excerpt(page.text(), span, 1, 0) + "q", span)
  }

  expect hasty.round.false_alarms.size > 0

  careful.finish_page()
  careful.turn_page()
  hasty.finish_page()
  hasty.turn_page()
  expect hasty.round == careful.round
}

test "a reader with one blind spot gets more of that kind on the next page" (
  blind_spot: Kind,
  seed: Int,
) {
  var app = App.new([helpers.page_of_every_kind], 0, seed), has_missed = false
  for _ in 0..3 {
    goblins = app.round.page.goblins
    if has_missed {
      expect goblins.count(goblin => goblin.kind == blind_spot) >= 2
    }

    for index, goblin in goblins {
      if goblin.kind == blind_spot {
        has_missed = true
      } else {
        page = app.round.page
        app.correct_at(right_words(page.clean, goblin, 1, 1), page.shown_spans()[index])
      }
    }

    app.finish_page()
    expect app.record.overlooked() == if has_missed { [blind_spot] } else { [] }
    app.turn_page()
  }
}

test "once every miss is struck, the next page is the one that an empty record gets" (
  choice: u8,
  seed: Int,
) {
  var app = new_app(choice, seed), untouched = copy app, rng = random.new(seed)
  app.finish_page()
  for _ in untouched.round.page.goblins {
    app.start_striking()
    app.move_chosen_miss(rng.below(6))
    app.strike_chosen()
  }

  expect app.record == Record.new() and not app.can_strike()

  app.turn_page()
  untouched.turn_page()
  expect app.round == untouched.round
}

test "missed full stops are drilled, and striking one takes out just the latest" (seed: Int) {
  learned = record_of_misses(List.filled(6, Kind.missing_full_stop))
  var app = App.new(story_pages, 0, seed, learned), left = 0
  for index, goblin in copy app.round.page.goblins {
    if goblin.kind is :missing_full_stop and left < 2 {
      left += 1
    } else {
      page = app.round.page
      app.correct_at(right_words(page.clean, goblin, 1, 1), page.shown_spans()[index])
    }
  }

  app.finish_page()
  expect left == 2 and app.round.strikable().size == 2

  // She missed the first two, so any others were caught after them.
  before = copy app.record
  stops = app.round.page.goblins.count(goblin => goblin.kind is :missing_full_stop)
  later = List.filled(stops - 2, record.Outcome.caught)
  app.start_striking()
  app.strike_chosen()
  expect app.record.outcomes(:missing_full_stop)
    == List.filled(5 - later.size, record.Outcome.missed) + later
  for kind in Kind.all {
    expect kind is :missing_full_stop or app.record.outcomes(kind) == before.outcomes(kind)
  }
}

test "a stretch as the author wrote it catches every missing mark in it, however it's punctuated" (
  seed: Int,
) {
  var rng = random.new(seed)
  page = plant_on(punctuated_page(edit rng), record_of_misses(mark_kinds), edit rng)
  for index, goblin in page.goblins {
    if not goblin.kind.is_missing_mark() { continue }
    for reach in [0, 3, 40] {
      typed = passage(page.clean, goblin.span, rng.between(0, reach), rng.between(0, reach))
      expect catches(page, index, typed)
      expect catches(page, index, typed.replace("…", "..."))
      expect catches(page, index, typed.replace("...", "…"))
    }
  }
}

fn reply_on(clean: Str, typed: Str) -> Reply {
  var round = Round.new(Page.new(clean))
  round.correct(typed)
}

test "how an ellipsis is written changes no reply, and no mark that can go missing" (seed: Int) {
  var rng = random.new(seed)
  prose = punctuated_page(edit rng).replace("\n{layout.indent}", "\n\n")
  dotted = typeset.pages(prose.replace("…", "..."))[0]
  joined = dotted.replace("...", "…")
  for kind in mark_kinds {
    expect sites_on(kind, joined).map(site => site.word)
      == sites_on(kind, dotted).map(site => site.word)
  }

  // She types an ellipsis after a word, whether or not the page has one there.
  for word in rng.sample(words.split(dotted), 5) {
    typed = excerpt(dotted, word.span, 2, 0)
    for (clean, ellipsis) in [(dotted, "…"), (joined, "…"), (joined, "...")] {
      expect reply_on(clean, typed + ellipsis) == reply_on(dotted, typed + "...")
    }
  }
}

// Each mark that the author has and the page lacks, with the index of its word.
fn lost_marks(page: Page) -> List<(Size, Mark)> {
  (clean, shown) = (words.split(page.clean), words.split(page.text()))
  expect shown.map(word => word.key) == clean.map(word => word.key)

  var lost = List<(Size, Mark)>()
  for index, word in clean {
    expect shown[index].marks.all(mark => word.marks.has(mark))
    lost += word.marks.filter(mark => not shown[index].marks.has(mark)).map(mark => (index, mark))
  }

  lost
}

test "a missing mark takes one mark from its own word, and changes nothing else" (seed: Int) {
  var rng = random.new(seed)
  clean = punctuated_page(edit rng)
  for kind in mark_kinds {
    for site in sites_on(kind, clean) {
      expect lost_marks(page_with_site(clean, site)) is [(word, _)] and word == site.word
    }
  }
}

test "a missing mark is caught just if it's typed, with no wrong mark within two words" (
  seed: Int,
) {
  var rng = random.new(seed)
  page = plant_on(story_pages[rng.below(story_pages.size)], record_of_misses(mark_kinds), edit rng)
  clean = words.split(page.clean)
  for index, goblin in page.goblins {
    if not goblin.kind.is_missing_mark() { continue }

    var alone = Page.new(page.clean)
    expect alone.plant(goblin)
    [(word, lost)] = lost_marks(alone) else panic("it has lost one mark")

    // She types most of the author's marks, and a few others.
    (first, end) = (max(word - rng.below(8), 0), min(word + 1 + rng.below(8), clean.size))
    var typed = "", is_right = true
    for at in first..end {
      marks =
        Mark.all.filter(mark => rng.chance(if clean[at].marks.has(mark) { 0.7 } else { 0.04 }))
      typed.add(helpers.with_marks(clean[at].text, marks) + " ")
      if at == word and not marks.has(lost) { is_right = false }
      if (at - word).abs() <= 2 and marks.any(mark => not clean[at].marks.has(mark)) {
        is_right = false
      }
    }

    expect catches(page, index, typed) == is_right
  }
}

test "marks make no difference to catching the other kinds" (choice: u8, seed: Int) {
  var rng = random.new(seed)
  page = new_app(choice, seed).round.page
  for index, goblin in page.goblins {
    if goblin.kind.is_missing_mark() { continue }

    phrase = words.keys(excerpt(page.clean, goblin.span, rng.below(3), rng.below(3)))
    typed = phrase.map(word => helpers.with_marks(word, Mark.all.filter(_ => rng.chance(0.3))))
    expect catches(page, index, typed.join(" "))
  }
}

// A file of several pages, and the index of each word in it that ends a line with a hyphen.
fn hyphenated_file(edit rng: Rng) -> (Text, List<Int>) {
  vocabulary: List<Text> = ["of", "their", "sengers", "Anna", "The", "cafe\u{301}", "книги"]
  hyphens: List<Text> = ["-", "-", "\u{2010}", "\u{2011}", "\u{ad}"]
  line_ends: List<Text> = ["\n", "\n", "\r\n", " \n\t", " \u{a0}\n", "\n\n"]
  gaps: List<Text> = [" ", " ", " ", "\n", ". ", " “", "” "]
  var prose = "", broken_off = List<Int>()
  for index in 0..160 {
    prose.add(vocabulary[rng.below(vocabulary.size)])
    if rng.chance(0.3) {
      broken_off.push(index)
      prose.add(hyphens[rng.below(hyphens.size)] + line_ends[rng.below(line_ends.size)])
    } else {
      prose.add(gaps[rng.below(gaps.size)])
    }
  }

  (prose, broken_off)
}

test "a file's hyphen still ends its line, and has no error beside it, even across pages" (
  seed: Int,
) {
  var rng = random.new(seed)
  (prose, broken_off) = hyphenated_file(edit rng)
  pages = typeset.pages(prose)
  var app = App.new(pages, 0, seed), index = 0, planted = 0
  for page_index, clean in pages {
    // She may have turned to this page, or have started at it.
    goblins = app.round.page.goblins + App.new(pages, page_index, seed).round.page.goblins
    for word in words.split(clean) {
      (rest_of_line, _) = clean[word.span.end..].cut('\n')
      if broken_off.has(index) { expect rest_of_line.char_count() <= 1 }
      if broken_off.has(index) or broken_off.has(index - 1) {
        expect goblins.filter(goblin => goblin.span.overlaps(word.span)) == []
      }

      index += 1
    }

    planted += goblins.size
    app.turn_page()
  }

  expect index == 160 and planted > 0
}
