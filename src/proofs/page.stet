// Why `shown_spans` finds each error in the text that the reader sees.
part of page

// How many bytes longer these errors make the text.
spec fn growth_of(goblins: [Goblin]) -> Int {
  goblins.sum(goblin => if goblin.is_caught {
    0
  } else {
    goblin.wrong.size - (goblin.span.end - goblin.span.start)
  })
}

// Whether the clean text, as far as `end`, has all of the first `count` errors.
spec fn Page.is_past(self, count: Int, end: Int) -> Bool {
  0 <= count <= @goblins.size
    and 0 <= end <= @clean.size
    and (count == 0 or @goblins[count - 1].span.end <= end)
}

proof fn size_with_errors(page: Page, count: Int, end: Int) {
  require page.is_past(count, end)
  claim with_errors(page.clean.bytes, page.goblins[..count], end).size
    == end + growth_of(page.goblins[..count])

  if count > 0 {
    size_with_errors(page, count - 1, end)
    size_with_errors(page, count - 1, page.goblins[count - 1].span.start)
  }
}

proof fn clean_after_errors(page: Page, count: Int, middle: Int, end: Int) {
  require page.is_past(count, middle), middle <= end <= page.clean.size
  claim with_errors(page.clean.bytes, page.goblins[..count], end)
    == with_errors(page.clean.bytes, page.goblins[..count], middle) + page.clean.bytes[middle..end]

  if count > 0 { clean_after_errors(page, count - 1, middle, end) }
}

proof fn starts_with_error(page: Page, index: Int, count: Int, end: Int) {
  require 0 <= index < count, page.is_past(count, end)
  claim (page.shown_before(index) + page.shown_words(page.goblins[index])).is_prefix_of(
    with_errors(page.clean.bytes, page.goblins[..count], end)
  )

  last = page.goblins[count - 1]
  if index < count - 1 {
    starts_with_error(page, index, count - 1, if last.is_caught { end } else { last.span.start })
  } else {
    clean_after_errors(page, index, last.span.start, end)
  }
}
