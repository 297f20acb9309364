// Finds the lines and paragraphs of a page that has been set.
import unicode
import ./span { Span }
import ./words { Word }

// The most columns that a line of clean text takes.
pub const measure = 66

// Each paragraph begins with this.
pub const indent = "   "

// A line's span leaves out its line break.
pub type Layout { text: Str, pub readonly lines: List<Span> }

pub fn Layout.new(text: Str) -> Layout {
  var lines = List<Span>(), start: Size = 0
  for line in text.split('\n') {
    lines.push(Span { start, end: start + line.size })
    start += line.size + 1
  }

  Layout { text, lines }
}

// The index of the line that has this offset. A line break goes with the line that it ends.
pub fn Layout.line_at(self, offset: Size) -> Size {
  @lines.partition_point(line => line.end < offset)
}

// Whether putting this in place of a span would make a line wider than a clean one can be.
pub fn Layout.sticks_out(self, span: Span, replacement: Str) -> Bool {
  (first, last) = (@lines[@line_at(span.start)], @lines[@line_at(span.end)])
  changed = @text[first.start..span.start] + replacement + @text[span.end..last.end]
  changed.lines().any(line => unicode.display_width(line) > measure)
}

// The first line that this would make wider. It must have as many line breaks as the span.
pub fn Layout.line_widened_by(self, span: Span, replacement: Str) -> Size? {
  var index = @line_at(span.start)
  for piece in replacement.split('\n') {
    replaced = @text[max(@lines[index].start, span.start)..min(@lines[index].end, span.end)]
    if unicode.display_width(piece) > unicode.display_width(replaced) { return index }
    index += 1
  }

  none
}

// If the word at this index is the first of a paragraph, this is whatever stands between the indent
// and the word, such as a quotation mark.
pub fn paragraph_opening(page: [Word], index: Size) -> Str? {
  from page

  gap = page[index].gap
  (_, after_indent) = gap.cut_last_text("\n{indent}")
  if after_indent is none and index == 0 { gap.strip_prefix(indent) } else { after_indent }
}

// Whether the line with this index may end in the middle of a word.
pub fn Layout.breaks_word(self, index: Size) -> Bool {
  (trimmed, _) = unicode.split_suffix_where(@line(index), char => char.is_space())
  before = before_final_hyphen(trimmed) else return false

  // A word that fills its line leaves its hyphen for the next.
  ends_in_letter(if before.is_empty() and index > 0 { @line(index - 1) } else { before })
}

// Whether the page may end in the middle of a word.
pub fn Layout.breaks_last_word(self) -> Bool {
  last = @lines.find_last_where(line => not unicode.trim(line.in_text(@text)).is_empty())
  last is some(index) and @breaks_word(index)
}

fn Layout.line(self, index: Size) -> Str { @lines[index].in_text(@text) }

// Whether one line, which has been trimmed, ends in a letter and a hyphen.
pub fn ends_in_hyphen(line: Str) -> Bool {
  before_final_hyphen(line) is some(before) and ends_in_letter(before)
}

// It's none unless the line ends in just one hyphen, since two are a dash.
fn before_final_hyphen(line: Str) -> Str? {
  from line

  (before, hyphens) = unicode.split_suffix_where(line, is_hyphen)
  if hyphens.char_count() == 1 { before } else { none }
}

// These are the keyboard's, a printer's, a no-break one and a soft one.
fn is_hyphen(char: Char) -> Bool { char is '-' | '\u{2010}' | '\u{2011}' | '\u{ad}' }

fn ends_in_letter(text: Str) -> Bool {
  (unaccented, _) = unicode.split_suffix_where(text, words.is_accent)
  (_, letters) = unicode.split_suffix_where(unaccented, unicode.is_letter)
  not letters.is_empty()
}
