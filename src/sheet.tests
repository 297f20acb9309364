fn drawn(
  text: Str,
  start: Size,
  end: Size,
  columns: Int,
  pointer: Pointer = :carets,
) -> List<Text> {
  highlights = [
    Highlight { span: Span { start, end }, style: Style {}, note: "look here", pointer },
  ]
  var session = ui.Session.new((columns, 8))
  frame =
    session.render((edit provider) => with ui.View = edit provider { show(text, highlights, true) })
  frame.text().trim_end().lines().map(line => copy line.trim_end())
}

test "a note points at its words" {
  expect drawn("é two\nthree", 3, 6, 40) == ["  1 é two", "      ^^^ look here", "  2 three"]
}

test "a note for a highlight that crosses a line break goes below its end" {
  expect drawn("to the\nthe mill", 3, 11, 40) == ["  1 to the", "  2 the mill", "    ^^^ look here"]
}

test "a note near the right edge goes on the left" {
  expect drawn("one two three four", 14, 18, 24)
    == ["  1 one two three four", "        look here ^^^^"]
}

test "a note with no room on either side goes below its carets" {
  expect drawn("one two three", 4, 7, 18)
    == ["  1 one two three", "        ^^^", "        look here"]
  expect drawn("a three b", 2, 7, 14) == ["  1 a three b", "      ^^^^^", "    look here"]
}

test "a narrow screen wraps the line and loses nothing" {
  expect drawn("one two three four", 14, 18, 18)
    == ["  1 one two three", "    four", "    ^ look here"]
}

test "dots are laid out as carets are" {
  (start, end) = each((0, 3), (4, 13), (14, 18))
  columns = each(18, 24, 40)
  expect drawn("one two three four", start, end, columns, :dots)
    == drawn("one two three four", start, end, columns).map(row => row.replace("^", "."))
}

test "nothing stands under a paragraph's indent" {
  expect drawn("to him.\n   So be it", 3, 13, 40, :dots)
    == ["  1 to him.", "  2    So be it", "       .. look here"]
}
