// Sets prose in lines and pages, as a printer would. Only its white space changes.
import unicode
import ./words

// The most columns that a line of clean text takes.
pub const measure = 66

// Lines are filled to these widths in turn. The slack lets a word be doubled without making its
// line stick out, which would give it away.
const narrowest = 59
const line_widths = [63, measure, narrowest, 64, 61]
pub const indent = "   "
const lines_per_page = 13

// Fewer lines than this are too few to hide errors in, so they join the page before them.
const shortest_last_page = 4

// Returns the text of each page. There are none if the prose is blank.
pub fn pages(prose: Str) -> List<Text> {
  lines = set_lines(prose)
  var result = List<Text>(), start = 0
  while start < lines.size {
    is_last = lines.size - start < lines_per_page + shortest_last_page
    end = if is_last { lines.size } else { start + lines_per_page }
    result.push(lines[start..end].join("\n"))
    start = end
  }

  result
}

// A blank line in the prose ends a paragraph, and the next one begins with an indent.
fn set_lines(prose: Str) -> List<Text> {
  // There's a margin whenever the next word has to begin a line.
  var setter = Setter {}, next_margin: Str? = indent
  for line in with_plain_line_ends(prose.trim_prefix("\u{feff}")).lines() {
    if line.is_blank() { next_margin = indent }
    trimmed = unicode.trim(line)  // `words` would keep a no-break space.
    if trimmed.is_empty() { continue }

    keeps_end = ends_in_hyphen(trimmed)
    for word in (if keeps_end { trimmed } else { line }).words() {
      if next_margin is some(margin) { setter.start_line(margin) }
      setter.add_word(word, space: if next_margin is none { " " } else { "" })
      next_margin = none
    }

    if keeps_end { next_margin = "" }
  }

  setter.lines
}

// Whether it ends in a letter and a hyphen, apart from white space. Nothing can tell whether such a
// hyphen is the author's or a printer's, so it has to stay at the end of a line.
pub fn ends_in_hyphen(text: Str) -> Bool {
  (before, hyphens) = unicode.split_suffix_where(unicode.trim(text), is_hyphen)
  if hyphens.char_count() != 1 { return false }

  (unaccented, _) = unicode.split_suffix_where(before, words.is_accent)
  (_, letters) = unicode.split_suffix_where(unaccented, unicode.is_letter)
  not letters.is_empty()
}

// These are the keyboard's, a printer's, a no-break one and a soft one.
fn is_hyphen(char: Char) -> Bool { char is '-' | '\u{2010}' | '\u{2011}' | '\u{ad}' }

// Word processors and old systems have line ends of their own, which would break a set line in two.
const line_ends: List<(Text, Text)> = [
  ("\r\n", "\n"),
  ("\r", "\n"),
  ("\x0b", "\n"),
  ("\u{85}", "\n"),
  ("\u{2028}", "\n"),
  ("\u{2029}", "\n\n"),
]

fn with_plain_line_ends(prose: Str) -> Text {
  var plain: Text = copy prose
  for (line_end, replacement) in line_ends { plain = plain.replace(line_end, replacement) }
  plain
}

// `width` is that of the last line, in columns.
type Setter { lines: List<Text> = [], width: Int = 0 }

fn Setter.start_line(edit self, margin: Str) {
  @lines.push(margin)
  @width = margin.size
}

fn Setter.add_word(edit self, word: Str, space: Str) {
  if fits_any_line(word) { return @add_unbroken(word, space) }

  // This is wider than a line, as a clause is in a script that has no spaces. Even one grapheme may
  // be, if it's a chain of emoji.
  pieces = unicode.graphemes(word).list().flat_map(grapheme => if fits_any_line(grapheme) {
    [copy grapheme]
  } else {
    grapheme.char_list().map(char => "{char}")
  })

  for index, piece in pieces {
    @add_unbroken(piece, if index == 0 { space } else { "" })
  }
}

fn fits_any_line(text: Str) -> Bool { unicode.display_width(text) <= narrowest - indent.size }

fn Setter.add_unbroken(edit self, text: Str, space: Str) {
  width = unicode.display_width(text)
  if @width + space.size + width > line_widths[(@lines.size - 1) % line_widths.size] {
    @lines.push(text)
    @width = width
  } else {
    @lines[@lines.size - 1].add("{space}{text}")
    @width += space.size + width
  }
}
