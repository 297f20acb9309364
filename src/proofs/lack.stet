// What it means for the page to lack a mark that was typed. The search claims to find every such
// place, and to add no other mark.
part of locate

// The page's words from `first` on are the typed ones, but the one after `at` of them lacks a mark.
type Lack { first: Size, at: Size, mark: Mark }

spec fn Lack.is_between(self, page: [Word], typed: [Word]) -> Bool {
  reads(page, @first, typed, 0, typed.size)
    and @at < typed.size
    and is_typed_on(typed, @at, @mark)
    and not page[@first + @at].marks.has(@mark)
}

spec fn is_typed_on(typed: [Word], word: Int, mark: Mark) -> Bool {
  0 <= word < typed.size and typed[word].marks.has(mark)
}

spec fn Lack.is_mended_in(self, page: [Word], edits: [Edit]) -> Bool {
  any change in edits {
    change.action == :add(@mark)
      and change.typed_before == @at
      and page.get(@first + @at)?.span == change.span
  }
}

spec fn Lack.is_offered(self, page: [Word], offered: [Place]) -> Bool {
  any place in offered { @is_mended_in(page, place.edits) }
}

spec fn add_only_typed_marks(edits: [Edit], typed: [Word]) -> Bool {
  every change in edits {
    if change.action is :add(mark) { is_typed_on(typed, change.typed_before, mark) }
  }
}
