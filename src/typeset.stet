// Sets prose in lines and pages, as a printer would. Only its white space changes.
import unicode
import ./layout { indent, measure }
import ./words

// Lines are filled to these widths in turn. The slack lets a word be doubled without making its
// line stick out, which would give it away.
const narrowest = 59
const line_widths = [63, measure, narrowest, 64, 61]
const narrowest_room = narrowest - indent.size
const lines_per_page = 13

// Fewer lines than this are too few to hide errors in, so they join the page before them.
const shortest_last_page = 4

// Returns the text of each page. There are none if the prose is blank.
pub fn pages(prose: Str) -> List<Text> {
  lines = set_lines(prose)
  var result = List<Text>(), start = 0
  while start < lines.size {
    is_last = lines.size - start < lines_per_page + shortest_last_page
    end = if is_last { lines.size } else { start + lines_per_page }
    result.push(lines[start..end].join("\n"))
    start = end
  }

  result
}

// A blank line in the prose ends a paragraph, and the next one begins with an indent.
fn set_lines(prose: Str) -> List<Text> {
  // There's a margin whenever the next word has to begin a line.
  var setter = Setter {}, next_margin: Str? = indent
  for line in with_plain_line_ends(prose.trim_prefix("\u{feff}")).lines() {
    if line.is_blank() { next_margin = indent }
    trimmed = unicode.trim(line)  // `words` would keep a no-break space.
    if trimmed.is_empty() { continue }

    // Nothing can tell whether such a hyphen is the author's or a printer's, so it keeps its place.
    keeps_end = layout.ends_in_hyphen(trimmed)
    for run in (if keeps_end { trimmed } else { line }).words() {
      if next_margin is some(margin) { setter.start_line(margin) }
      setter.add_run(run, space: if next_margin is none { " " } else { "" })
      next_margin = none
    }

    if keeps_end { next_margin = "" }
  }

  setter.lines
}

// Word processors and old systems have line ends of their own, which would break a set line in two.
const line_ends: List<(Text, Text)> = [
  ("\r\n", "\n"),
  ("\r", "\n"),
  ("\x0b", "\n"),
  ("\u{85}", "\n"),
  ("\u{2028}", "\n"),
  ("\u{2029}", "\n\n"),
]

fn with_plain_line_ends(prose: Str) -> Text {
  var plain: Text = copy prose
  for (line_end, replacement) in line_ends { plain = plain.replace(line_end, replacement) }
  plain
}

// `width` is that of the last line, in columns.
type Setter { lines: List<Text> = [], width: Int = 0 }

fn Setter.start_line(edit self, margin: Str) {
  @lines.push(margin)
  @width = margin.size
}

// A run is all that's between two plain spaces.
fn Setter.add_run(edit self, run: Str, space: Str) {
  if unicode.display_width(run) <= narrowest_room { return @add_unbroken(run, space) }

  // The best place to break it is at any other white space, such as a no-break space.
  var rest = run, gap: Text = copy space
  loop {
    (more_space, from_part) = unicode.split_prefix_where(rest, char => char.is_space())
    (part, after) = unicode.split_prefix_where(from_part, char => not char.is_space())
    if part.is_empty() { return }

    gap.add(more_space)
    for piece in pieces(part, Break.all) {
      @add_unbroken(piece, gap)
      gap.clear()
    }

    rest = after
  }
}

// If this begins a line, it goes without its space.
fn Setter.add_unbroken(edit self, text: Str, space: Str) {
  last = @lines.size - 1
  room = if @lines[last].is_blank() { measure } else { line_widths[last % line_widths.size] }
  width = unicode.display_width(text)
  new_width = @width + unicode.display_width(space) + width
  if new_width > room {
    @lines.push(text)
    @width = width
  } else {
    @lines[last].add("{space}{text}")
    @width = new_width
  }
}

// The places where a line may end in text that has no white space, from best to worst. Each is used
// only in a piece that's still wider than its limit, so a word is cut only if no line could hold
// it. Even one grapheme may be that wide, if it's a chain of emoji.
table Break         | limit: Int {
  after_dashes      | narrowest_room
  between_words     | narrowest_room
  around_words      | measure
  between_graphemes | measure
  between_chars     | measure
}

fn pieces(text: Str, breaks: [Break]) -> List<Str> {
  from text

  best = breaks.first() else return [text]
  if unicode.display_width(text) <= best.limit { return [text] }

  var found = List<Str>(), start: Size = 0
  for end in best.offsets_in(text) + [text.size] {
    if start < end { found.append(pieces(text[start..end], breaks[1..])) }
    start = end
  }

  found
}

fn Break.offsets_in(self, text: Str) -> List<Size> {
  match self {
    :after_dashes => word_breaks(text).filter(offset => ends_in_dash(text[..offset]))
    :between_words => word_breaks(text)
    :around_words => words.split(text).flat_map(word => [word.span.start, word.span.end])
    :between_graphemes => grapheme_ends(text)
    :between_chars => unicode.char_indices(text).map(((offset, _)) => offset)
  }
}

// The offset in front of each word but the first, and of any punctuation that opens it.
fn word_breaks(text: Str) -> List<Size> {
  var offsets = List<Size>()
  for index, word in words.split(text) {
    if index == 0 { continue }

    is_quoted = word.marks.has(:opening_quote)
    (_, opening) = unicode.split_suffix_where(word.gap, char => if is_quoted {
      words.is_quote(char)
    } else {
      char is '\'' | '‘' | '(' | '['
    })

    offsets.push(word.span.start - opening.size)
  }

  offsets
}

// A hyphen counts as a dash.
fn ends_in_dash(text: Str) -> Bool {
  (_, dashes) =
    unicode.split_suffix_where(text, char => unicode.category(char) is :dash_punctuation)
  not dashes.is_empty()
}

fn grapheme_ends(text: Str) -> List<Size> {
  var ends = List<Size>(), end: Size = 0
  for grapheme in unicode.graphemes(text) {
    end += grapheme.size
    ends.push(end)
  }

  ends
}
