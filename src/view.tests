// Plays a sitting with no terminal, and reads its screen. The tests are in screens/, by subject.
import random { Rng }
import unicode
import extra/tui { Frame }
import ./helpers { excerpt, right_words }
import ./record { Record }
import ./words

pub const done = "\x04"
pub const left_arrow = "\x1b[D"
pub const right_arrow = "\x1b[C"
pub const page_down = "\x1b[6~"

// This stands for the Escape key. Its own byte would join up with what's typed next, so that Escape
// and "Of" would read as a function key.
pub const escape = "⎋"

const usual_size = (80, 24)

// This shows all of a page, even if each of its notes takes a row of its own.
pub const tall = (80, 30)

// A reader at the keyboard of one sitting.
pub type Player { pub app: App, session: ui.Session }

pub fn Player.new(take app: App, size: (Int, Int) = usual_size) -> Player {
  Player { app, session: ui.Session.new(size) }
}

// She starts on this page, which has a second one after it.
pub fn Player.on(
  page: Page,
  size: (Int, Int) = usual_size,
  learned: Record = Record.new(),
) -> Player {
  var app = App.new([page.clean, "The second page."], 0, 1, learned)
  app.start_reading(0, page)
  Player.new(app, size)
}

// Returns what the screen shows after these keys.
pub fn Player.press(edit self, keys: Str) -> Frame {
  for index, run in keys.split_text(escape).list() {
    if index > 0 { @session.send_keys("\x1b") }
    @session.send_keys(run)
  }

  @session.render((edit provider) => with ui.View = edit provider { show(edit @app) })
}

// Presses one of the keys that do something on this screen.
pub fn Player.press_active_key(edit self, choice: Size) {
  events = @session.active_events()
  @session.send_event(events[choice % events.size])
  _ = @press("")
}

pub fn frame_after(page: Page, keys: Str, size: (Int, Int) = usual_size) -> Frame {
  var player = Player.on(page, size)
  player.press(keys)
}

pub fn shows(page: Page, keys: Str, text: Str) -> Bool {
  frame_after(page, keys).text().contains(text)
}

// Something that a reader might do next: type right words or wrong ones, at an error or away from
// one, or deal with the question that she's asked.
pub fn next_keys(round: Round, edit rng: Rng) -> Text {
  if round.stage is :asking(_) {
    return rng.choice([right_arrow, left_arrow, "\r", "\r", escape]) else panic("there are keys")
  }

  page = round.page
  if page.goblins.is_empty() { return "{escape}to at\r" }

  (text, index) = (page.text(), rng.below(page.goblins.size))
  word = rng.choice(words.split(text)) else panic("the page has words")
  (before, after) = (rng.below(2), rng.below(2))
  typed = match rng.below(8) {
    0 | 1 => right_words(page.clean, page.goblins[index], before, after)
    2 => excerpt(text, page.shown_spans()[index], before, after) + "q"
    3 => excerpt(text, page.shown_spans()[index], before, after)
    4 => excerpt(text, word.span, before, after) + "q"
    5 => excerpt(text, page.shown_spans()[index], before, after).upper_ascii()
    6 => helpers.with_marks(word.text, rng.sample(words.Mark.all, 1))
    else => "to {word.text}"
  }

  "{escape}{typed}\r"
}

test "Escape is a key by itself, whatever is typed after it" {
  typed = each("Of", "[D", "of")
  expect shows(Page.new("* * *"), "purple{escape}{typed}", "Read: {typed}")
}

// What a stretch of the page is lit up as.
pub type Look = caught | false_alarm | offered | selected | missed | chosen_miss

pub fn style_of(look: Look) -> Style {
  match look {
    :caught => caught_style
    :false_alarm => Style { color: :blue, italic: true }
    :offered => offered_style
    :selected => selected_style
    :missed => missed_style
    :chosen_miss => chosen_miss_style
  }
}

pub fn lit(frame: Frame, look: Look) -> List<Text> {
  frame.runs().flat_map(row => row.filter(run => run.style == style_of(look)).map(run => run.text))
}

// The part of a line that's in these columns.
fn text_above(line: Str, start: Int, width: Int) -> Text {
  var text = "", column = 0
  for grapheme in unicode.graphemes(line) {
    if start <= column < start + width { text.add(grapheme) }
    column += tui.display_width(grapheme)
  }

  text
}

// Each row that isn't a line of the page, with the number of the last line above it, and that line.
fn note_rows(frame: Frame) -> List<(Int, Text, Text)> {
  var found = List<(Int, Text, Text)>(), number = 0, line = ""
  for row in frame.text().lines() {
    if row.first_bytes(3).trim().to_int() is some(numbered) {
      (number, line) = (numbered, row)
    } else {
      found.push((number, line, row))
    }
  }

  found
}

// Reads the carets off the screen. Each gives the number of the line above it, and the words that
// it stands under there.
pub fn pointed_at(frame: Frame) -> List<(Int, Text)> {
  note_rows(frame).filter_map(((number, line, row)) => {
    (left, some(_)) = row.cut('^') else return none
    (number, text_above(line, tui.display_width(left), row.count("^")))
  })
}

// The same for dots, with each one's note. The screen has to be so wide that it's on their right.
pub fn dotted(frame: Frame) -> List<(Int, Text, Text)> {
  note_rows(frame).filter_map(((number, line, row)) => {
    (dots, some(note)) = row.cut_text(" stet: you typed ") else return none
    (number, text_above(line, dots.size - dots.trim().size, dots.count(".")), copy note)
  })
}

// The same for the errors that were missed. A doubled word is pointed at on its second line.
pub fn missed_words(page: Page) -> List<(Int, Text)> {
  var found = List<(Int, Text)>()
  for index, goblin in page.goblins {
    if goblin.is_caught { continue }
    number = page.text()[..page.shown_spans()[index].end].lines().size
    found.push((number, goblin.wrong.trim().split('\n').last() else panic("it has words")))
  }

  found
}

// The rows between a numbered line and the next.
pub fn rows_under(frame: Frame, number: Int) -> List<Text> {
  rows = frame.text().lines().map(row => copy row)
  (first, end) = (row_of_line(rows, number) + 1, row_of_line(rows, number + 1))
  rows[first..end]
}

fn row_of_line(rows: [Text], number: Int) -> Size {
  rows.find_where(row => row.starts_with("{number} ".pad_start(4))) else panic("it isn't in view")
}
