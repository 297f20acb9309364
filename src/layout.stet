// Finds the lines and paragraphs of a page that has been set.
import unicode
import ./span { Span }
import ./words { Word }

// The most columns that a line of clean text takes.
pub const measure = 66

// Each paragraph begins with this.
pub const indent = "   "

// A line's span leaves out its line break.
pub type Layout { text: Str, pub readonly lines: List<Span> }

pub fn Layout.new(text: Str) -> Layout {
  var lines = List<Span>(), start: Size = 0
  for line in text.split('\n') {
    lines.push(Span { start, end: start + line.size })
    start += line.size + 1
  }

  Layout { text, lines }
}

// The index of the line that has this offset. A line break goes with the line that it ends.
pub fn Layout.line_at(self, offset: Size) -> Size {
  @lines.partition_point(line => line.end < offset)
}

// Whether putting this in place of a span would make a line wider than a clean one can be.
pub fn Layout.sticks_out(self, span: Span, replacement: Str) -> Bool {
  (first, last) = (@lines[@line_at(span.start)], @lines[@line_at(span.end)])
  changed = @text[first.start..span.start] + replacement + @text[span.end..last.end]
  changed.lines().any(line => unicode.display_width(line) > measure)
}

// The first line that this would make wider. It must have as many line breaks as the span.
pub fn Layout.line_widened_by(self, span: Span, replacement: Str) -> Size? {
  var index = @line_at(span.start)
  for piece in replacement.split('\n') {
    replaced = @text[max(@lines[index].start, span.start)..min(@lines[index].end, span.end)]
    if unicode.display_width(piece) > unicode.display_width(replaced) { return index }
    index += 1
  }

  none
}

// If the word at this index is the first of a paragraph, this is whatever stands between the indent
// and the word, such as a quotation mark.
pub fn paragraph_opening(page: [Word], index: Size) -> Str? {
  from page

  gap = page[index].gap
  (_, after_indent) = gap.cut_last_text("\n{indent}")
  if after_indent is none and index == 0 { gap.strip_prefix(indent) } else { after_indent }
}
