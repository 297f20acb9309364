// Plays a sitting with no terminal, and reads its screen. The tests are in screens/, by subject.
import random { Rng }
import unicode
import extra/tui { Frame }
import ./helpers { excerpt, page_with, repetitive_page, right_words, story_pages, test_pages }
import ./kind { Kind }
import ./record { Outcome, Record }
import ./screens/pages {
  dog_page, error_first, error_second, harbour_page, mill_page, screen_after, two_dogs,
}
import ./typeset
import ./words

pub const done = "\x04"
pub const left_arrow = "\x1b[D"
pub const right_arrow = "\x1b[C"
pub const page_down = "\x1b[6~"

// This stands for the Escape key. Its own byte would join up with what's typed next, so that Escape
// and "Of" would read as a function key.
pub const escape = "⎋"

const usual_size = (80, 24)

// This shows all of a page, even if each of its notes takes a row of its own.
pub const tall = (80, 30)

// A reader at the keyboard of one sitting.
pub type Player { pub app: App, session: ui.Session }

pub fn Player.new(take app: App, size: (Int, Int) = usual_size) -> Player {
  Player { app, session: ui.Session.new(size) }
}

// She starts on this page, which has a second one after it.
pub fn Player.on(
  page: Page,
  size: (Int, Int) = usual_size,
  learned: Record = Record.new(),
) -> Player {
  var app = App.new([page.clean, "The second page."], 0, 1, learned)
  app.start_reading(0, page)
  Player.new(app, size)
}

// Returns what the screen shows after these keys.
pub fn Player.press(edit self, keys: Str) -> Frame {
  for index, run in keys.split_text(escape).list() {
    if index > 0 { @session.send_keys("\x1b") }
    @session.send_keys(run)
  }

  @session.render((edit provider) => with ui.View = edit provider { show(edit @app) })
}

// Presses one of the keys that do something on this screen.
pub fn Player.press_active_key(edit self, choice: Size) {
  events = @session.active_events()
  @session.send_event(events[choice % events.size])
  _ = @press("")
}

pub fn frame_after(page: Page, keys: Str, size: (Int, Int) = usual_size) -> Frame {
  var player = Player.on(page, size)
  player.press(keys)
}

pub fn shows(page: Page, keys: Str, text: Str) -> Bool {
  frame_after(page, keys).text().contains(text)
}

// Something that a reader might do next: type right words or wrong ones, at an error or away from
// one, or deal with the question that she's asked.
pub fn next_keys(round: Round, edit rng: Rng) -> Text {
  if round.stage is :asking(_) {
    return rng.choice([right_arrow, left_arrow, "\r", "\r", escape]) else panic("there are keys")
  }

  page = round.page
  if page.goblins.is_empty() { return "{escape}to at\r" }

  (text, index) = (page.text(), rng.below(page.goblins.size))
  word = rng.choice(words.split(text)) else panic("the page has words")
  (before, after) = (rng.below(2), rng.below(2))
  typed = match rng.below(8) {
    0 | 1 => right_words(page.clean, page.goblins[index], before, after)
    2 => excerpt(text, page.shown_spans()[index], before, after) + "q"
    3 => excerpt(text, page.shown_spans()[index], before, after)
    4 => excerpt(text, word.span, before, after) + "q"
    5 => excerpt(text, page.shown_spans()[index], before, after).upper_ascii()
    6 => helpers.with_marks(word.text, rng.sample(words.Mark.all, 1))
    else => "to {word.text}"
  }

  "{escape}{typed}\r"
}

test "Escape is a key by itself, whatever is typed after it" {
  typed = each("Of", "[D", "of")
  expect shows(Page.new("* * *"), "purple{escape}{typed}", "Read: {typed}")
}

// What a stretch of the page is lit up as.
pub type Look = caught | false_alarm | offered | selected | missed | chosen_miss

pub fn style_of(look: Look) -> Style {
  match look {
    :caught => caught_style
    :false_alarm => Style { color: :blue, italic: true }
    :offered => offered_style
    :selected => selected_style
    :missed => missed_style
    :chosen_miss => chosen_miss_style
  }
}

pub fn lit(frame: Frame, look: Look) -> List<Text> {
  frame.runs().flat_map(row => row.filter(run => run.style == style_of(look)).map(run => run.text))
}

// The part of a line that's in these columns.
fn text_above(line: Str, start: Int, width: Int) -> Text {
  var text = "", column = 0
  for grapheme in unicode.graphemes(line) {
    if start <= column < start + width { text.add(grapheme) }
    column += tui.display_width(grapheme)
  }

  text
}

// Each row that isn't a line of the page, with the number of the last line above it, and that line.
fn note_rows(frame: Frame) -> List<(Int, Text, Text)> {
  var found = List<(Int, Text, Text)>(), number = 0, line = ""
  for row in frame.text().lines() {
    if row.first_bytes(3).trim().to_int() is some(numbered) {
      (number, line) = (numbered, row)
    } else {
      found.push((number, line, row))
    }
  }

  found
}

// Reads the carets off the screen. Each gives the number of the line above it, and the words that
// it stands under there.
pub fn pointed_at(frame: Frame) -> List<(Int, Text)> {
  note_rows(frame).filter_map(((number, line, row)) => {
    (left, some(_)) = row.cut('^') else return none
    (number, text_above(line, tui.display_width(left), row.count("^")))
  })
}

// The same for dots, with each one's note. The screen has to be so wide that it's on their right.
pub fn dotted(frame: Frame) -> List<(Int, Text, Text)> {
  note_rows(frame).filter_map(((number, line, row)) => {
    (dots, some(note)) = row.cut_text(" stet: you typed ") else return none
    (number, text_above(line, dots.size - dots.trim().size, dots.count(".")), copy note)
  })
}

// The same for the errors that were missed. A doubled word is pointed at on its second line.
pub fn missed_words(page: Page) -> List<(Int, Text)> {
  var found = List<(Int, Text)>()
  for index, goblin in page.goblins {
    if goblin.is_caught { continue }
    number = page.text()[..page.shown_spans()[index].end].lines().size
    found.push((number, goblin.wrong.trim().split('\n').last() else panic("it has words")))
  }

  found
}

// The rows between a numbered line and the next.
pub fn rows_under(frame: Frame, number: Int) -> List<Text> {
  rows = frame.text().lines().map(row => copy row)
  (first, end) = (row_of_line(rows, number) + 1, row_of_line(rows, number + 1))
  rows[first..end]
}

fn row_of_line(rows: [Text], number: Int) -> Size {
  rows.find_where(row => row.starts_with("{number} ".pad_start(4))) else panic("it isn't in view")
}

pub fn without_spaces(text: Str) -> Text { text.words().list().join("") }

test "missed errors light up at the end, with the right words" {
  frame = frame_after(mill_page(), done)
  expect lit(frame, :missed) == ["the", "the", "there"]
  expect frame.text().contains("^^^ doubled word: read “the”")
  expect frame.text().contains("^^^^^ lookalike word: read “their”")
  expect frame.text().contains("You caught 0 of 2 goblins, with 0 false alarms.")
}

test "every error in the story is lit up and explained" (seed: Int, choice: u8) {
  var player = Player.new(App.new(story_pages, choice % story_pages.size, seed), tall)
  frame = player.press(done)
  goblins = player.app.round.page.goblins
  expect lit(frame, :missed)
    == goblins.flat_map(goblin => goblin.wrong.trim().lines().map(line => copy line))
  expect frame.text().count(": read “") == goblins.size

  // On a screen of 24, a note that's pushed off the end is a Page Down away.
  screens = [done, done + page_down].map(keys => frame_after(player.app.round.page, keys).text())
  for goblin in goblins {
    note = "{goblin.kind.label}: read “{goblin.span.in_text(player.app.round.page.clean).trim()}”"
    expect screens.any(screen => screen.contains(note))
  }
}

test "o shows the original, and goes back" {
  frame = frame_after(mill_page(), "{done}o")
  expect frame.text().contains("2 mill, and lost their way.") and lit(frame, :missed).is_empty()
  expect screen_after("{done}oo") == screen_after(done)
}

test "the end of a page says what's coming, and r shows the record" {
  expect screen_after(done).contains("Expect more doubled words and lookalike words.")
  expect screen_after("lost their\rto the mill\r{done}").contains("Nothing has slipped past you")

  screen = screen_after("lost their\r{done}r")
  expect screen.contains("Expect more doubled words.")
  expect screen.contains("doubled words             · · · · · ✗  1 missed")
  expect screen.contains("lookalike words           · · · · · ✓")
}

test "Enter turns a finished page, and the first follows the last" {
  expect screen_after("\r").contains("page 1 of 2")
  expect screen_after("{done}\r").contains("page 2 of 2")
  expect screen_after("{done}\r{done}\r").contains("page 1 of 2")
}

test "a page with no room for errors says so" {
  expect frame_after(Page.new("* * *"), done).text().contains("nowhere for a goblin to hide")
}

test "a note that fits on neither side of its word still points at it" {
  page = page_with(story_pages[0], [(:lookalike_letter, "passengers", "passengcrs")])
  screen = frame_after(page, done).text()
  rows = screen.lines()
  expect rows[8] == "  8    There were only three other passengcrs. Two of them sat"
  expect rows[9] == "                                   ^^^^^^^^^^"
  expect screen.contains("lookalike letter: read “passengers”")
}

// Some of these words are too long for their notes to fit on one row.
const hard_prose = [
  "We met a pneumonoultramicroscopicsilicovolcanoconiosis of antidisestablishmentarianism here. ",
  "我昨天在图书馆读了一本很有意思的小说，然后回家吃饭。",
  "Get a cat.\n\n",
]

test "in any window that the lines fit, each note is whole and points at its own words" (
  seed: Int,
) {
  var rng = random.new(seed)
  pages = test_pages() + hard_prose.flat_map(prose => typeset.pages(prose.repeat(8)))
  page = App.new(pages, rng.below(pages.size), seed).round.page

  // A line's number takes four columns, and the scrollbar one.
  widest = page.text().lines().map(line => tui.display_width(line)).max() else panic("it has lines")
  frame = frame_after(page, done, (widest + 5 + rng.below(30), 80))
  expect pointed_at(frame) == missed_words(page)

  for goblin in page.goblins {
    note = "{goblin.kind.label}: read “{goblin.span.in_text(page.clean)}”"
    expect without_spaces(frame.text()).contains(without_spaces(note))
  }
}

fn milk_page() -> Page {
  page_with(
    "Marian woke before the bell and climbed with a can of oil.\n"
      + "Geoffrey brought the milk and the news, both of them\nslightly sour.",
    [
      (:transposed_letters, "before", "beofre"),
      (:lookalike_letter, "climbed", "clirnbed"),
      (:missing_word, "can of oil", "can oil"),
      (:lookalike_word, "brought", "bought"),
      (:doubled_word, "them\n", "them\nthem "),
    ],
  )
}

test "a strike leaves the score and the record, and isn't offered again" {
  var learned = Record.new()
  for tick in "✓✓✗✓✓✓".chars {
    learned.note(:lookalike_word, if tick == '✓' { :caught } else { :missed })
  }

  var player = Player.on(milk_page(), learned: learned)
  for (keys, text) in [
    ("woke before\rclimbed\rcan of oil\rthe mile\r{done}", "3 of 5 goblins, with 1 false alarm."),
    ("r", "lookalike words           ✓ ✗ ✓ ✓ ✓ ✗"),
    ("rs", "1 of 2, on line 2: “bought”"),
    ("\r", "3 of 4 goblins, with 1 false alarm and 1 struck."),
    ("", "lookalike word: read “brought” (struck)"),
    ("r", "lookalike words           · ✓ ✗ ✓ ✓ ✓"),
    ("rs", "1 of 1, on line 2: “them them”"),
    (right_arrow, "1 of 1, on line 2: “them them”"),
  ] {
    expect player.press(keys).text().contains(text)
  }

  before = copy player.app
  expect player.press(escape).text().contains("3 of 4 goblins")
  expect player.app.round == before.round and player.app.record == before.record
}

test "the arrows move through the misses in reading order, and wrap around" {
  (arrows, chosen) = each(
    ("", "beofre"),
    (right_arrow, "clirnbed"),
    ("\x1b[B\x1b[B", "can oil"),
    ("{left_arrow}\x1b[A", "bought"),
    ("{right_arrow}\rs{right_arrow}", "can oil"),
  )
  expect lit(frame_after(milk_page(), "{done}s{arrows}"), :chosen_miss) == [chosen]
}

test "with every miss struck, they're all still marked, and nothing is forecast" {
  keys = done + "s\r".repeat(5)
  frame = frame_after(milk_page(), keys)
  expect lit(frame, :missed) == lit(frame_after(milk_page(), done), :missed)
  expect frame.text().count("(struck)") == 5 and not frame.text().contains("s strike")
  expect frame.text().contains("0 of 0 goblins, with 0 false alarms and 5 struck.")
  expect frame.text().contains("Nothing has slipped past you lately.")
  expect frame_after(milk_page(), "{keys}s").runs() == frame.runs()
}

test "s is offered only while a miss is shown, and is a letter until then" {
  expect screen_after(done).contains("s strike") and screen_after("s").contains("Read: s")

  keys = each("lost their\rto the mill\r{done}", "{done}o", "{done}r", "their\r")
  expect not screen_after(keys).contains("s strike")
  expect screen_after("{keys}s") == screen_after(keys)
}

test "the next page starts with nothing struck" {
  screen = screen_after("{done}s\r\r{done}")
  expect screen.contains("page 2 of 2") and not screen.contains("struck")
}

test "the miss that's selected is in view, however she has scrolled" (seed: Int) {
  var rng = random.new(seed)
  app = App.new(story_pages, rng.below(story_pages.size), seed)
  columns = rng.between(40, 90)
  var player = Player.new(app, (columns, rng.between(12, 24))), keys = "{done}s"
  for _ in 0..8 {
    chosen = lit(player.press(keys), :chosen_miss).join("")
    wrong = player.app.round.page.goblins[player.app.chosen_miss()].wrong

    // A wrapped line and its notes can fill the window, and leave no row for a word's second copy.
    if columns < typeset.measure + 5 and wrong.cut('\n') is (first_copy, some(_)) {
      expect chosen.starts_with(first_copy.trim())
    } else {
      expect without_spaces(chosen) == without_spaces(wrong)
    }

    scroll = rng.choice(["", page_down, "\x1b[5~"]) else panic("there are keys")
    move = rng.choice([left_arrow, right_arrow, "{escape}s"]) else panic("there are keys")
    keys = scroll + move
  }
}

test "whatever she presses at the end, each miss is marked, and struck at most once" (seed: Int) {
  var rng = random.new(seed)
  var player = Player.new(App.new(story_pages, rng.below(story_pages.size), seed), tall)
  for _ in 0..4 { _ = player.press(next_keys(player.app.round, edit rng)) }
  _ = player.press("{escape}{escape}{done}")
  page = copy player.app.round.page

  // The model is the list of errors that still count.
  var counted = copy page.goblins, selected: Int? = none
  for _ in 0..16 {
    key = rng.choice(["s", "s", "\r", escape, left_arrow, right_arrow]) else panic("there are keys")
    misses = counted.filter(goblin => not goblin.is_caught)
    if selected is some(at) {
      if key == "\r" { counted.retain(goblin => goblin != misses[at]) }
      if key == "\r" or key == escape { selected = none }
      if key == left_arrow { selected = (at - 1).floor_mod(misses.size) }
      if key == right_arrow { selected = (at + 1) % misses.size }
    } else if key == "\r" {
      continue  // That would turn the page.
    } else if key == "s" and not misses.is_empty() {
      selected = 0
    }

    frame = player.press(key)
    expect pointed_at(frame) == missed_words(page)
    expect frame.text().count("(struck)") == page.goblins.size - counted.size
    expect frame.text().contains("of {counted.size} goblin") == (selected is none)
    for kind in Kind.all {
      (left, outcomes) =
        (counted.filter(goblin => goblin.kind == kind), player.app.record.outcomes(kind))
      expect outcomes.size == left.size
      expect outcomes.count(outcome => outcome is :caught) == left.count(goblin => goblin.is_caught)
    }
  }
}

test "a missing full stop lights up on its word, and the note puts it back" {
  frame = frame_after(harbour_page(), done)
  expect lit(frame, :missed) == ["harbour"] and pointed_at(frame) == [(6, "harbour")]
  expect frame.text().contains("missing full stop: read “harbour.” ^^^^^^^\n")
}

test "a missing capital or quotation mark lights up on its word too" {
  expect pointed_at(frame_after(dog_page(), done)) == [(1, "the")]
  expect shows(dog_page(), done, "^^^ missing capital: read “The”")

  page = page_with(story_pages[1], [(:missing_quote, `late,"`, "late,")])
  expect pointed_at(frame_after(page, done)) == [(4, "late,")]
  expect shows(page, done, `^^^^^ missing quotation mark: read “late,"”`)
}

test "the record's screen has all nine kinds at 80 by 24, even with a warning below them" {
  var player = Player.on(harbour_page())
  player.app.save_warning = "This page wasn't saved in your record."
  screen = player.press("{done}r").text()
  expect Kind.all.size == 9 and Kind.all.all(kind => screen.contains("  {kind.plural}  "))
  expect screen.contains("missing full stops        · · · · · ✗  1 missed")
  expect screen.contains("Expect more missing full stops.") and screen.contains("wasn't saved")
}

// The first page of the story, with its one error far from the words that these tests name.
fn story_page() -> Page {
  page_with(story_pages[0], [(:transposed_letters, "crossing", "corssing")])
}

test "a false alarm's words turn blue and italic at once, and still are at the end" {
  (typed, blue): (Text, List<Text>) = each(
    ("bag of hooks", ["bag of books"]),
    ("ferry", ["Skerry"]),
    ("from her Uncle in", ["from her", "uncle in"]),
  )
  frame = frame_after(story_page(), "{typed}\r" + each("", done, "{done}s"))
  expect lit(frame, :false_alarm) == blue
}

// Line 3 begins "She had bag of books".
fn bagless_page() -> Page {
  page_with(story_pages[0], [(:missing_word, "had a bag", "had bag")])
}

test "the blue keeps to its words when a catch moves them" {
  frame = frame_after(bagless_page(), "letter form her\rhad a bag\r" + each("", done))
  expect frame.text().contains("3 She had a bag")
    and lit(frame, :false_alarm) == ["letter from her"]
}

test "only the place that's chosen turns blue, and a question shows only its own places" {
  expect lit(frame_after(two_dogs(), "The dog\r{escape}"), :false_alarm).is_empty()

  keys = "The dog\r{right_arrow}\r"
  line = frame_after(two_dogs(), keys).runs()[1]
  blue = line.find_where(run => run.style == style_of(:false_alarm)) else panic("nothing is blue")
  expect line[blue].text == "the dog" and line[blue + 1].text.starts_with(" next door.")
  expect line.count(run => run.style == style_of(:false_alarm)) == 1

  expect frame_after(two_dogs(), "It ruined\r{keys}The dog\r").runs()
    == frame_after(two_dogs(), "The dog\r").runs()
}

test "the original and the next page show no false alarms" {
  keys = done + each("o", "\r", "\r{done}")
  expect frame_after(story_page(), "bag of hooks\r{keys}").runs()[..14]
    == frame_after(story_page(), keys).runs()[..14]
  expect frame_after(story_page(), "bag of hooks\r{done}oo").runs()
    == frame_after(story_page(), "bag of hooks\r{done}").runs()
}

test "a missed error lights up over the blue, and a caught one stays blue" {
  keys = "lost three way\r"
  missed = frame_after(mill_page(), keys + done)
  expect lit(missed, :missed) == ["the", "the", "there"]
  expect lit(missed, :false_alarm) == ["lost ", " way"]
  expect lit(frame_after(mill_page(), "{keys}lost their\r" + each("", done)), :false_alarm)
    == ["lost their way"]
}

test "a false alarm gets its dots and note at the end, and not before" {
  keys = each("bag of hooks\r", "  bag of hooks \r", "\u{a0}bag of hooks\u{3000}\r")
  expect rows_under(frame_after(story_page(), keys), 3).is_empty()

  frame = frame_after(story_page(), keys + each(done, "{done}oo"))
  expect frame.text().contains("\n  3 She had a bag of books in")
  expect rows_under(frame, 3) == ["              ............ stet: you typed “bag of hooks”"]
  expect frame.text().contains("with 1 false alarm.")
}

test "the dots are under the words that it was judged at, or their last line's part" {
  ferry = frame_after(story_page(), "ferry\r{done}")
  expect ferry.text().contains("\n  1    The last ferry to Skerry Point")
  expect rows_under(ferry, 1) == ["                         ...... stet: you typed “ferry”"]

  uncle = frame_after(story_page(), "from her Uncle in\r{done}")
  expect rows_under(uncle, 3).is_empty()
  expect rows_under(uncle, 4) == ["    ........ stet: you typed “from her Uncle in”"]
}

test "the dots keep to their words when a catch moves them" {
  frame = frame_after(bagless_page(), "letter form her\rhad a bag\r{done}")
  expect frame.text().contains("\n  3 She had a bag of books in one hand and a letter from her\n")
  expect rows_under(frame, 3) == ["           stet: you typed “letter form her” ..............."]
}

test "each false alarm has its own note, and words that cost nothing have none" {
  keys = "bag of hooks\rbag of hooks\rquarter past six\r{escape}zzzz qqqq xxxx\r{escape}{done}"
  frame = frame_after(story_page(), keys)
  expect frame.text().contains("with 2 false alarms.") and frame.text().count("stet:") == 2
  expect rows_under(frame, 3)
    == List.filled(2, "              ............ stet: you typed “bag of hooks”")
}

test "a line's misses come first, and then its false alarms in reading order" {
  expect rows_under(frame_after(bagless_page(), "one band\rShe hid\r{done}"), 3) == [
    "        ^^^^^^^ missing word: read “had a bag”",
    "    ....... stet: you typed “She hid”",
    "                            ........ stet: you typed “one band”",
  ]
}

test "a false alarm can't be struck" {
  keys = "bag of hooks\r{done}s"
  expect shows(
    story_page(),
    keys + each("", left_arrow, right_arrow),
    "1 of 1, on line 12: “corssing”",
  )
  expect shows(story_page(), "{keys}\r", "0 of 0 goblins, with 1 false alarm and 1 struck.")
  expect shows(story_page(), "{keys}\r", "“bag of hooks”\n")
  expect not shows(story_page(), "{keys}\r", "s strike")
}

test "a page with no errors still shows its false alarms" {
  expect shows(two_dogs(), "It ruined\r{done}", "......... stet: you typed “It ruined”")
}

test "all of a long correction can be read, by scrolling if need be" {
  typed = "bag of" + " - ".repeat(300) + "hooks"
  var player = Player.on(story_page(), (80, 12))
  var seen = player.press("\x1b[200~{typed}\x1b[201~\r{done}").text()
  expect seen.contains("stet: you typed “bag of") and not seen.contains("hooks”")
  for _ in 0..3 { seen.add(player.press(page_down).text()) }

  expect seen.contains("hooks”")
  expect without_spaces(frame_after(story_page(), "{typed}\r{done}", (80, 40)).text())
    .contains(without_spaces("stet: you typed “{typed}”"))
}

test "whatever the reader does, each false alarm has one note, and nothing else changes" (
  seed: Int,
) {
  var rng = random.new(seed)
  pages = test_pages() + [repetitive_page(edit rng), helpers.punctuated_page(edit rng)]
  page = App.new(pages, rng.below(pages.size), seed).round.page
  var player = Player.on(page, (200, 50))

  // `catches` has the keys of just the corrections that caught something.
  var raised = List<Text>(), catches = List<Text>(), attempt = List<Text>(), typed = ""
  for _ in 0..14 {
    keys = next_keys(player.app.round, edit rng)
    if player.app.round.stage is :reading {
      attempt.clear()
      typed = keys.trim_prefix(escape).trim()
    }

    attempt.push(keys)
    screen = player.press(keys).text()
    expect not screen.contains("stet:")
    if screen.contains("Stet. That isn't") { raised.push("“{typed}”") }
    if screen.contains("Caught: ") { catches.extend(attempt) }
  }

  frame = player.press("{escape}{escape}{done}")
  expect page.goblins.is_empty() or frame.text().contains("with {raised.size} false alarm")
  expect player.app.round.false_alarms.size == raised.size

  text = player.app.round.page.text()
  var expected = List<(Int, Text, Text)>()
  for index, alarm in player.app.round.false_alarms {
    last_part = alarm.span.in_text(text).split('\n').last() else panic("it has words")
    expected.push((text[..alarm.span.end].lines().size, last_part.trim(), raised[index]))
  }

  expect dotted(frame).sorted() == expected.sorted()

  // A reader who raised none has the same page, the same record and the same misses lit up.
  var careful = Player.on(page, (200, 50))
  careful_frame = careful.press(catches.join("") + done)
  expect careful.app.round.false_alarms.is_empty()
  expect careful.app.round.page == player.app.round.page and careful.app.record == player.app.record
  expect lit(frame, :missed) == lit(careful_frame, :missed)
  expect pointed_at(frame) == pointed_at(careful_frame)
}
