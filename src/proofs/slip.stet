// What it means for the page to be one word away from a correction, as it is at a planted error.
// The search claims to find every such place.
part of locate

type SlipKind = misspelled | doubled | missing

// The page's words from `first` on are the typed ones, but for a slip after `at` of them.
type Slip { kind: SlipKind, first: Size, at: Size }

// Of several equal words, it's the last that counts as doubled, and none counts as missing.
spec fn Slip.is_between(self, page: [Word], typed: [Word]) -> Bool {
  here = @first + @at
  reads(page, @first, typed, 0, @at) and match @kind {
    :misspelled => reads(page, here + 1, typed, @at + 1, typed.size)
      and not has_key(page, here, typed[@at].key)
      and words.resemble(page[here].key, typed[@at].key)
    :doubled => reads(page, here + 1, typed, @at, typed.size)
      and @at > 0
      and has_key(page, here, typed[@at - 1].key)
      and (@at == typed.size or not has_key(page, here, typed[@at].key))
    :missing => reads(page, here, typed, @at + 1, typed.size)
      and typed.size >= 2
      and short_words.omissible.has(typed[@at].key)
      and not has_key(page, here - 1, typed[@at].key)
      and not has_key(page, here, typed[@at].key)
  }
}

// Whether the page, from this word on, has the typed words from `start` up to `end`.
spec fn reads(page: [Word], word: Int, typed: [Word], start: Int, end: Int) -> Bool {
  0 <= start <= end <= typed.size
    and 0 <= word <= page.size - (end - start)
    and every index in start..end { page[word + index - start].key == typed[index].key }
}

spec fn has_key(page: [Word], index: Int, key: Str) -> Bool {
  0 <= index < page.size and page[index].key == key
}

spec fn Slip.is_mended_by(self, page: [Word], change: Edit) -> Bool {
  here = @first + @at
  change.typed_before == @at and match change.action {
    :replace => @kind is :misspelled and page.get(here)?.span == change.span
    :remove => @kind is :doubled and page.get(here)?.span == change.span
    :insert(offset) => @kind is :missing
      and (page.get(here - 1)?.span.end == offset or page.get(here)?.span.start == offset)
    :add(_) => false
  }
}

spec fn is_offered(slip: Slip, page: [Word], offered: [Place]) -> Bool {
  any place in offered {
    any change in place.edits { slip.is_mended_by(page, change) }
  }
}
