fn goblin(start: Size, end: Size, wrong: Str) -> Goblin {
  Goblin { kind: :transposed_letters, span: Span { start, end }, wrong }
}

fn shown_at_spans(page: Page) -> List<Text> {
  text = page.text()
  page.shown_spans().map(span => copy span.in_text(text))
}

test "errors show until they're undone, in any order" {
  var page = Page.new("café au lait")
  expect page.plant(goblin(9, 13, "lat")) and page.plant(goblin(0, 5, "caféé"))
  expect page.text() == "caféé au lat" and shown_at_spans(page) == ["caféé", "lat"]

  page.undo(0)
  expect page.text() == "café au lat" and shown_at_spans(page) == ["café", "lat"]

  page.undo(1)
  expect page.text() == "café au lait"
}

test "an error that would overlap another is refused" {
  var page = Page.new("one two three")
  expect page.plant(goblin(4, 7, "too"))
  (start, end) = each((4, 7), (0, 5), (6, 9), (5, 6), (0, 13))
  expect not page.plant(goblin(start, end, "x")) and page.text() == "one too three"
}

test "writing the right words over each error by hand restores the page" (
  errors: List<(u8, u8, Text)>,
) {
  clean = "abcdefghijklmnopqrstuvwxyz"
  var page = Page.new(clean)
  for (start, size, wrong) in errors {
    _ = page.plant(goblin(start % 20, start % 20 + 1 + size % 6, wrong))
  }

  expect shown_at_spans(page) == page.goblins.map(planted => planted.wrong)
  var text = page.text()
  for index, span in reverse page.shown_spans() {
    text = text[..span.start] + page.goblins[index].span.in_text(clean) + text[span.end..]
  }

  expect text == clean
}
