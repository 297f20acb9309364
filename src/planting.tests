import ./helpers { story_pages }

fn planted(clean: Str, seed: Int) -> Page {
  var rng = random.new(seed)
  plant(clean, edit rng)
}

test "a full page gets a handful of errors, each of which changes a word" (seed: Int, choice: u8) {
  page = planted(story_pages[choice % story_pages.size], seed)
  expect 4 <= page.goblins.size <= 6
  for goblin in page.goblins {
    expect words.keys(goblin.wrong) != words.keys(goblin.span.in_text(page.clean))
  }
}

test "the same page gets fresh errors each time, of every kind" {
  pages = List.filled_by(50, seed => planted(story_pages[0], seed))
  expect Set.of(pages.map(page => page.text())).size == 50
  for kind in Kind.all {
    expect pages.any(page => page.goblins.any(goblin => goblin.kind == kind))
  }
}

test "a short page gets an error if it has room, and none if it hasn't" (seed: Int) {
  expect planted("Hello, world.", seed).goblins.size == 1
  expect planted("1 2 3", seed).goblins.is_empty() and planted("* * *", seed).goblins.is_empty()
}

test "any text can be planted and restored" (parts: List<Text>, seed: Int) {
  clean = parts.join(" of the\nold ")
  var page = planted(clean, seed)
  for index in 0..page.goblins.size { page.undo(index) }
  expect page.text() == clean
}
