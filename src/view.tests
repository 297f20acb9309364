// Plays a sitting with no terminal, and reads its screen. The tests are in screens/, by subject.
import random { Rng }
import unicode
import extra/tui { Frame }
import ./helpers { excerpt, page_with, repetitive_page, right_words, story_pages, test_pages }
import ./record { Outcome, Record }
import ./screens/pages {
  dog_page, error_first, error_second, harbour_page, mill_page, screen_after, two_dogs,
}
import ./words

pub const done = "\x04"
pub const left_arrow = "\x1b[D"
pub const right_arrow = "\x1b[C"
pub const page_down = "\x1b[6~"

// This stands for the Escape key. Its own byte would join up with what's typed next, so that Escape
// and "Of" would read as a function key.
pub const escape = "⎋"

const usual_size = (80, 24)

// This shows all of a page, even if each of its notes takes a row of its own.
pub const tall = (80, 30)

// A reader at the keyboard of one sitting.
pub type Player { pub app: App, session: ui.Session }

pub fn Player.new(take app: App, size: (Int, Int) = usual_size) -> Player {
  Player { app, session: ui.Session.new(size) }
}

// She starts on this page, which has a second one after it.
pub fn Player.on(
  page: Page,
  size: (Int, Int) = usual_size,
  learned: Record = Record.new(),
) -> Player {
  var app = App.new([page.clean, "The second page."], 0, 1, learned)
  app.start_reading(0, page)
  Player.new(app, size)
}

// Returns what the screen shows after these keys.
pub fn Player.press(edit self, keys: Str) -> Frame {
  for index, run in keys.split_text(escape).list() {
    if index > 0 { @session.send_keys("\x1b") }
    @session.send_keys(run)
  }

  @session.render((edit provider) => with ui.View = edit provider { show(edit @app) })
}

// Presses one of the keys that do something on this screen.
pub fn Player.press_active_key(edit self, choice: Size) {
  events = @session.active_events()
  @session.send_event(events[choice % events.size])
  _ = @press("")
}

pub fn frame_after(page: Page, keys: Str, size: (Int, Int) = usual_size) -> Frame {
  var player = Player.on(page, size)
  player.press(keys)
}

pub fn shows(page: Page, keys: Str, text: Str) -> Bool {
  frame_after(page, keys).text().contains(text)
}

// Something that a reader might do next: type right words or wrong ones, at an error or away from
// one, or deal with the question that she's asked.
pub fn next_keys(round: Round, edit rng: Rng) -> Text {
  if round.stage is :asking(_) {
    return rng.choice([right_arrow, left_arrow, "\r", "\r", escape]) else panic("there are keys")
  }

  page = round.page
  if page.goblins.is_empty() { return "{escape}to at\r" }

  (text, index) = (page.text(), rng.below(page.goblins.size))
  word = rng.choice(words.split(text)) else panic("the page has words")
  (before, after) = (rng.below(2), rng.below(2))
  typed = match rng.below(8) {
    0 | 1 => right_words(page.clean, page.goblins[index], before, after)
    2 => excerpt(text, page.shown_spans()[index], before, after) + "q"
    3 => excerpt(text, page.shown_spans()[index], before, after)
    4 => excerpt(text, word.span, before, after) + "q"
    5 => excerpt(text, page.shown_spans()[index], before, after).upper_ascii()
    6 => helpers.with_marks(word.text, rng.sample(words.Mark.all, 1))
    else => "to {word.text}"
  }

  "{escape}{typed}\r"
}

test "Escape is a key by itself, whatever is typed after it" {
  typed = each("Of", "[D", "of")
  expect shows(Page.new("* * *"), "purple{escape}{typed}", "Read: {typed}")
}

// What a stretch of the page is lit up as.
pub type Look = caught | false_alarm | offered | selected | missed | chosen_miss

pub fn style_of(look: Look) -> Style {
  match look {
    :caught => caught_style
    :false_alarm => Style { color: :blue, italic: true }
    :offered => offered_style
    :selected => selected_style
    :missed => missed_style
    :chosen_miss => chosen_miss_style
  }
}

pub fn lit(frame: Frame, look: Look) -> List<Text> {
  frame.runs().flat_map(row => row.filter(run => run.style == style_of(look)).map(run => run.text))
}

// The part of a line that's in these columns.
fn text_above(line: Str, start: Int, width: Int) -> Text {
  var text = "", column = 0
  for grapheme in unicode.graphemes(line) {
    if start <= column < start + width { text.add(grapheme) }
    column += tui.display_width(grapheme)
  }

  text
}

// Each row that isn't a line of the page, with the number of the last line above it, and that line.
fn note_rows(frame: Frame) -> List<(Int, Text, Text)> {
  var found = List<(Int, Text, Text)>(), number = 0, line = ""
  for row in frame.text().lines() {
    if row.first_bytes(3).trim().to_int() is some(numbered) {
      (number, line) = (numbered, row)
    } else {
      found.push((number, line, row))
    }
  }

  found
}

// Reads the carets off the screen. Each gives the number of the line above it, and the words that
// it stands under there.
pub fn pointed_at(frame: Frame) -> List<(Int, Text)> {
  note_rows(frame).filter_map(((number, line, row)) => {
    (left, some(_)) = row.cut('^') else return none
    (number, text_above(line, tui.display_width(left), row.count("^")))
  })
}

// The same for dots, with each one's note. The screen has to be so wide that it's on their right.
pub fn dotted(frame: Frame) -> List<(Int, Text, Text)> {
  note_rows(frame).filter_map(((number, line, row)) => {
    (dots, some(note)) = row.cut_text(" stet: you typed ") else return none
    (number, text_above(line, dots.size - dots.trim().size, dots.count(".")), copy note)
  })
}

// The same for the errors that were missed. A doubled word is pointed at on its second line.
pub fn missed_words(page: Page) -> List<(Int, Text)> {
  var found = List<(Int, Text)>()
  for index, goblin in page.goblins {
    if goblin.is_caught { continue }
    number = page.text()[..page.shown_spans()[index].end].lines().size
    found.push((number, goblin.wrong.trim().split('\n').last() else panic("it has words")))
  }

  found
}

// The rows between a numbered line and the next.
pub fn rows_under(frame: Frame, number: Int) -> List<Text> {
  rows = frame.text().lines().map(row => copy row)
  (first, end) = (row_of_line(rows, number) + 1, row_of_line(rows, number + 1))
  rows[first..end]
}

fn row_of_line(rows: [Text], number: Int) -> Size {
  rows.find_where(row => row.starts_with("{number} ".pad_start(4))) else panic("it isn't in view")
}

pub fn without_spaces(text: Str) -> Text { text.words().list().join("") }

// The first page of the story, with its one error far from the words that these tests name.
fn story_page() -> Page {
  page_with(story_pages[0], [(:transposed_letters, "crossing", "corssing")])
}

test "a false alarm's words turn blue and italic at once, and still are at the end" {
  (typed, blue): (Text, List<Text>) = each(
    ("bag of hooks", ["bag of books"]),
    ("ferry", ["Skerry"]),
    ("from her Uncle in", ["from her", "uncle in"]),
  )
  frame = frame_after(story_page(), "{typed}\r" + each("", done, "{done}s"))
  expect lit(frame, :false_alarm) == blue
}

// Line 3 begins "She had bag of books".
fn bagless_page() -> Page {
  page_with(story_pages[0], [(:missing_word, "had a bag", "had bag")])
}

test "the blue keeps to its words when a catch moves them" {
  frame = frame_after(bagless_page(), "letter form her\rhad a bag\r" + each("", done))
  expect frame.text().contains("3 She had a bag")
    and lit(frame, :false_alarm) == ["letter from her"]
}

test "only the place that's chosen turns blue, and a question shows only its own places" {
  expect lit(frame_after(two_dogs(), "The dog\r{escape}"), :false_alarm).is_empty()

  keys = "The dog\r{right_arrow}\r"
  line = frame_after(two_dogs(), keys).runs()[1]
  blue = line.find_where(run => run.style == style_of(:false_alarm)) else panic("nothing is blue")
  expect line[blue].text == "the dog" and line[blue + 1].text.starts_with(" next door.")
  expect line.count(run => run.style == style_of(:false_alarm)) == 1

  expect frame_after(two_dogs(), "It ruined\r{keys}The dog\r").runs()
    == frame_after(two_dogs(), "The dog\r").runs()
}

test "the original and the next page show no false alarms" {
  keys = done + each("o", "\r", "\r{done}")
  expect frame_after(story_page(), "bag of hooks\r{keys}").runs()[..14]
    == frame_after(story_page(), keys).runs()[..14]
  expect frame_after(story_page(), "bag of hooks\r{done}oo").runs()
    == frame_after(story_page(), "bag of hooks\r{done}").runs()
}

test "a missed error lights up over the blue, and a caught one stays blue" {
  keys = "lost three way\r"
  missed = frame_after(mill_page(), keys + done)
  expect lit(missed, :missed) == ["the", "the", "there"]
  expect lit(missed, :false_alarm) == ["lost ", " way"]
  expect lit(frame_after(mill_page(), "{keys}lost their\r" + each("", done)), :false_alarm)
    == ["lost their way"]
}

test "a false alarm gets its dots and note at the end, and not before" {
  keys = each("bag of hooks\r", "  bag of hooks \r", "\u{a0}bag of hooks\u{3000}\r")
  expect rows_under(frame_after(story_page(), keys), 3).is_empty()

  frame = frame_after(story_page(), keys + each(done, "{done}oo"))
  expect frame.text().contains("\n  3 She had a bag of books in")
  expect rows_under(frame, 3) == ["              ............ stet: you typed “bag of hooks”"]
  expect frame.text().contains("with 1 false alarm.")
}

test "the dots are under the words that it was judged at, or their last line's part" {
  ferry = frame_after(story_page(), "ferry\r{done}")
  expect ferry.text().contains("\n  1    The last ferry to Skerry Point")
  expect rows_under(ferry, 1) == ["                         ...... stet: you typed “ferry”"]

  uncle = frame_after(story_page(), "from her Uncle in\r{done}")
  expect rows_under(uncle, 3).is_empty()
  expect rows_under(uncle, 4) == ["    ........ stet: you typed “from her Uncle in”"]
}

test "the dots keep to their words when a catch moves them" {
  frame = frame_after(bagless_page(), "letter form her\rhad a bag\r{done}")
  expect frame.text().contains("\n  3 She had a bag of books in one hand and a letter from her\n")
  expect rows_under(frame, 3) == ["           stet: you typed “letter form her” ..............."]
}

test "each false alarm has its own note, and words that cost nothing have none" {
  keys = "bag of hooks\rbag of hooks\rquarter past six\r{escape}zzzz qqqq xxxx\r{escape}{done}"
  frame = frame_after(story_page(), keys)
  expect frame.text().contains("with 2 false alarms.") and frame.text().count("stet:") == 2
  expect rows_under(frame, 3)
    == List.filled(2, "              ............ stet: you typed “bag of hooks”")
}

test "a line's misses come first, and then its false alarms in reading order" {
  expect rows_under(frame_after(bagless_page(), "one band\rShe hid\r{done}"), 3) == [
    "        ^^^^^^^ missing word: read “had a bag”",
    "    ....... stet: you typed “She hid”",
    "                            ........ stet: you typed “one band”",
  ]
}

test "a false alarm can't be struck" {
  keys = "bag of hooks\r{done}s"
  expect shows(
    story_page(),
    keys + each("", left_arrow, right_arrow),
    "1 of 1, on line 12: “corssing”",
  )
  expect shows(story_page(), "{keys}\r", "0 of 0 goblins, with 1 false alarm and 1 struck.")
  expect shows(story_page(), "{keys}\r", "“bag of hooks”\n")
  expect not shows(story_page(), "{keys}\r", "s strike")
}

test "a page with no errors still shows its false alarms" {
  expect shows(two_dogs(), "It ruined\r{done}", "......... stet: you typed “It ruined”")
}

test "all of a long correction can be read, by scrolling if need be" {
  typed = "bag of" + " - ".repeat(300) + "hooks"
  var player = Player.on(story_page(), (80, 12))
  var seen = player.press("\x1b[200~{typed}\x1b[201~\r{done}").text()
  expect seen.contains("stet: you typed “bag of") and not seen.contains("hooks”")
  for _ in 0..3 { seen.add(player.press(page_down).text()) }

  expect seen.contains("hooks”")
  expect without_spaces(frame_after(story_page(), "{typed}\r{done}", (80, 40)).text())
    .contains(without_spaces("stet: you typed “{typed}”"))
}

test "whatever the reader does, each false alarm has one note, and nothing else changes" (
  seed: Int,
) {
  var rng = random.new(seed)
  pages = test_pages() + [repetitive_page(edit rng), helpers.punctuated_page(edit rng)]
  page = App.new(pages, rng.below(pages.size), seed).round.page
  var player = Player.on(page, (200, 50))

  // `catches` has the keys of just the corrections that caught something.
  var raised = List<Text>(), catches = List<Text>(), attempt = List<Text>(), typed = ""
  for _ in 0..14 {
    keys = next_keys(player.app.round, edit rng)
    if player.app.round.stage is :reading {
      attempt.clear()
      typed = keys.trim_prefix(escape).trim()
    }

    attempt.push(keys)
    screen = player.press(keys).text()
    expect not screen.contains("stet:")
    if screen.contains("Stet. That isn't") { raised.push("“{typed}”") }
    if screen.contains("Caught: ") { catches.extend(attempt) }
  }

  frame = player.press("{escape}{escape}{done}")
  expect page.goblins.is_empty() or frame.text().contains("with {raised.size} false alarm")
  expect player.app.round.false_alarms.size == raised.size

  text = player.app.round.page.text()
  var expected = List<(Int, Text, Text)>()
  for index, alarm in player.app.round.false_alarms {
    last_part = alarm.span.in_text(text).split('\n').last() else panic("it has words")
    expected.push((text[..alarm.span.end].lines().size, last_part.trim(), raised[index]))
  }

  expect dotted(frame).sorted() == expected.sorted()

  // A reader who raised none has the same page, the same record and the same misses lit up.
  var careful = Player.on(page, (200, 50))
  careful_frame = careful.press(catches.join("") + done)
  expect careful.app.round.false_alarms.is_empty()
  expect careful.app.round.page == player.app.round.page and careful.app.record == player.app.record
  expect lit(frame, :missed) == lit(careful_frame, :missed)
  expect pointed_at(frame) == pointed_at(careful_frame)
}
