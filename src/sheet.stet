// Draws a page with numbered lines, and with highlights on it.
import extra/term_ui as ui
import extra/tui { Run, Style, StyledRange }
import ./layout { Layout }
import ./span { Span }

// A stretch of the text that's lit up. Its note goes below the line where it ends.
pub data Highlight { span: Span, style: Style, note: Text? = none, pointer: Pointer = :carets }

// What stands under a note's words. A line's notes come in this order, and then in reading order.
pub table Pointer | symbol: Str {
  carets          | "^"
  dots            | "."
}

const name = "sheet"
const gutter = 4

// If it takes the focus, the arrows scroll it. Page Up, Page Down and the wheel always do.
pub fn show(text: Str, highlights: [Highlight], takes_focus: Bool) {
  lines = Layout(text).lines
  lit = highlights.map(highlight => Highlight {
    ..highlight,
    span: without_outer_space(text, highlight.span),
  })

  ranges = lit.map(highlight => StyledRange {
    start: highlight.span.start,
    end: highlight.span.end,
    style: highlight.style,
  })

  in_note_order = lit.sorted_by(highlight => (Int(highlight.pointer), highlight.span.start))

  ui.with_size((columns, _) => ui.scroll_list(name, lines.size, takes_focus: takes_focus, index => {
    line = lines[index]
    ui.row(() => {
      ui.label(
        "{index + 1}".pad_start(gutter - 1),
        style: Style { dim: true },
        width: :fixed(gutter),
      )
      ui.styled_text(tui.styled_runs(line.in_text(text), ranges, line.start), width: :fill)
    })

    for highlight in in_note_order {
      if highlight.note is some(note) and line.start < highlight.span.end <= line.end {
        // The last column is left for the scrollbar.
        ui.text(note_rows(text, line, highlight, note, columns - 1), style: Style {
          color: highlight.style.color,
        })
      }
    }
  }))
}

pub fn bring_into_view(line_index: Size) {
  // The first and last of these may be only partly in view.
  (first, end) = ui.visible_items(name)
  if line_index <= first or line_index >= end - 1 { scroll_to(line_index) }
}

// Puts this line at the top, or as near to it as it can go.
pub fn scroll_to(line_index: Size) { ui.scroll_to(name, line_index) }

fn without_outer_space(text: Str, span: Span) -> Span {
  from_first = span.in_text(text).trim_start()
  start = span.end - from_first.size
  Span { start, end: start + from_first.trim_end().size }
}

// Carets or dots stand under the highlighted words. The note goes on whichever side has room, or
// below.
fn note_rows(text: Str, line: Span, highlight: Highlight, note: Str, columns: Int) -> Text {
  is_line_wrapped = gutter + tui.display_width(line.in_text(text)) > columns
  if is_line_wrapped {
    return " ".repeat(gutter) + "{highlight.pointer.symbol} {note}"
  }

  // If the words run on into a new paragraph, its indent isn't one of them.
  pointed_at = without_outer_space(text, Span {
    ..highlight.span,
    start: max(highlight.span.start, line.start),
  })

  margin = gutter + tui.display_width(text[line.start..pointed_at.start])
  symbols = highlight.pointer.symbol.repeat(tui.display_width(pointed_at.in_text(text)))
  pointer = " ".repeat(margin) + symbols
  note_width = tui.display_width(note)
  if pointer.size + 1 + note_width <= columns { return "{pointer} {note}" }
  if note_width < margin {
    return " ".repeat(margin - note_width - 1) + "{note} {symbols}"
  }

  // It starts as near to the words as it can, and wraps if it's wider than the window.
  "{pointer}\n" + " ".repeat((columns - note_width).clamp(0, margin)) + note
}
