// A clean page and the errors that are planted in it. The clean text is never edited. What the
// reader sees is worked out from it each time, so an error is undone by leaving it out.
part proofs/page

import ./kind { Kind }
import ./span { Span }

// A planted error, which puts `wrong` in place of a span of the clean text.
pub data Goblin { kind: Kind, span: Span, wrong: Text, is_caught: Bool = false }

pub type Page { pub readonly clean: Text, pub readonly goblins: List<Goblin> = [] }
  // No two errors overlap, and they're in reading order.
  claim every later in 0..@goblins.size {
    every earlier in 0..later { @goblins[earlier].span.end <= @goblins[later].span.start }
  }
  claim every goblin in @goblins { is_part_of(@clean, goblin.span) }

// Whether the span covers one or more whole characters of the text.
fn is_part_of(text: Str, span: Span) -> Bool {
  span.start < span.end <= text.size and text.is_boundary(span.start) and text.is_boundary(span.end)
}

pub fn Page.new(take clean: Text) -> Page {
  claim result.clean == clean and result.goblins.is_empty()

  Page { clean }
}

// Returns false, and plants nothing, if the error would overlap another.
pub fn Page.plant(edit self, take goblin: Goblin) -> Bool {
  require is_part_of(@clean, goblin.span)
  claim @clean == old @clean
  claim result == every other in old @goblins { not other.span.overlaps(goblin.span) }
  claim if result {
    is_permutation(@goblins, old @goblins + [goblin])
  } else {
    @goblins == old @goblins
  }

  if @goblins.any(other => other.span.overlaps(goblin.span)) { return false }
  position = @goblins.find_where(other => other.span.start > goblin.span.start) else @goblins.size
  @goblins.insert(position, goblin)
  true
}

pub fn Page.undo(edit self, index: Size) {
  require index < @goblins.size
  claim @clean == old @clean and @goblins.size == old @goblins.size
  claim every i, goblin in old @goblins {
    @goblins[i] == Goblin { ..goblin, is_caught: goblin.is_caught or i == index }
  }

  @goblins[index].is_caught = true
}

pub fn Page.with_all_undone(self) -> Page {
  claim result.text() == @clean

  Page { clean: @clean, goblins: @goblins.map(goblin => Goblin { ..goblin, is_caught: true }) }
}

// The start of a clean text, as far as `end`, with the errors in it that haven't been caught.
spec fn with_errors(clean: [u8], goblins: [Goblin], end: Int) -> [u8] {
  last = goblins.last() else return bytes_between(clean, 0, end)
  earlier = goblins[..goblins.size - 1]
  if last.is_caught { return with_errors(clean, earlier, end) }
  with_errors(clean, earlier, last.span.start)
    + last.wrong.bytes
    + bytes_between(clean, last.span.end, end)
}

spec fn bytes_between(text: [u8], start: Int, end: Int) -> [u8] {
  if 0 <= start <= end <= text.size { text[start..end] } else { [] }
}

// The page as the reader sees it.
pub fn Page.text(self) -> Text {
  claim result.bytes == with_errors(@clean.bytes, @goblins, @clean.size)

  // Undoing every error restores the original exactly.
  claim if @goblins.all(goblin => goblin.is_caught) { result == @clean }

  var text = "", copied: Size = 0
  for index, goblin in @goblins {
    invariant every end in copied..=@clean.size {
      with_errors(@clean.bytes, @goblins[..index], end) == text.bytes + @clean.bytes[copied..end]
    }

    if goblin.is_caught { continue }
    text.add(@clean[copied..goblin.span.start])
    text.add(goblin.wrong)
    copied = goblin.span.end
  }

  text.add(@clean[copied..])
  text
}

// What the reader sees of an error: its wrong words, or the right ones once it's caught.
pub spec fn Page.shown_words(self, goblin: Goblin) -> [u8] {
  if goblin.is_caught {
    bytes_between(@clean.bytes, goblin.span.start, goblin.span.end)
  } else {
    goblin.wrong.bytes
  }
}

// What the reader sees in front of the error with this index.
pub spec fn Page.shown_before(self, index: Int) -> [u8] {
  goblin = @goblins.get(index) else return []
  with_errors(@clean.bytes, @goblins[..index], goblin.span.start)
}

// Where each error is in `text()`. For one that's caught, that's where the right words are.
pub fn Page.shown_spans(self) -> List<Span> {
  claim result.size == @goblins.size

  // Each span holds just its error's words, and not the same words somewhere else.
  spec text = with_errors(@clean.bytes, @goblins, @clean.size)
  claim every index, span in result {
    span.end <= text.size
      and text[..span.start] == @shown_before(index)
      and text[span.start..span.end] == @shown_words(@goblins[index])
  } by {
    starts_with_error(self, index, @goblins.size, @clean.size)
  }

  var spans = List<Span>(), growth = 0
  for index, goblin in @goblins {
    invariant spans.size == index
    invariant growth == growth_of(@goblins[..index])
    invariant every i, span in spans {
      span.start == @shown_before(i).size
        and span.end == span.start + @shown_words(@goblins[i]).size
    }

    proof size_with_errors(self, index, goblin.span.start)
    start = goblin.span.start + growth
    if not goblin.is_caught {
      growth += goblin.wrong.size - (goblin.span.end - goblin.span.start)
    }

    spans.push(Span { start, end: goblin.span.end + growth })
  }

  spans
}
