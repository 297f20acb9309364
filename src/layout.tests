test "a line break goes with the line that it ends" {
  page = Layout("ab\n\nc")
  expect page.lines.map(line => (line.start, line.end)) == [(0, 2), (3, 3), (4, 5)]
  expect List.filled_by(6, offset => page.line_at(offset)) == [0, 0, 0, 1, 2, 2]
}

test "a change across a line break widens the line on one side" {
  page = Layout("So\nto the\nmill")
  span = Span { start: 6, end: 10 }
  expect page.line_widened_by(span, "the\nthe ") == 2 and page.line_widened_by(span, "thee\n") == 1
  expect page.line_widened_by(span, "teh\n") is none
}

test "only a paragraph's first word has an opening" {
  page = words.split("   (So it\nwent.\n   * * *\n   “Go\n   on")
  expect List.filled_by(5, index => copy (paragraph_opening(page, index) else "-"))
    == ["(", "-", "-", "“", ""]
  expect paragraph_opening(words.split("it went"), 0) is none
}

test "a page breaks its last word if that has a hyphen, even on the next line or before a blank one" {
  expect Layout(each("the pas-", "the pas\n-", "the pas- \n   ")).breaks_last_word()
  expect not Layout(each("", "-", "pas-\nsengers", "pas--", "pas\n   -", "1914-"))
    .breaks_last_word()
}
