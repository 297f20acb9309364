// The terms in which the search's helpers claim to find a slip, and then not to lose it.
part of locate

// Whether each fit takes in all of the typed words, and changes something.
spec fn are_complete(fits: [Fit], typed_words: Int) -> Bool {
  every fit in fits { fit.used == typed_words and fit.cost >= 1 }
}

spec fn Search.is_found(self, slip: Slip, fits: [Fit]) -> Bool {
  any fit in fits { @is_fit_for(slip, fit) }
}

spec fn Search.is_fit_for(self, slip: Slip, fit: Fit) -> Bool {
  extra_words = match slip.kind {
    :misspelled => 0
    :doubled => 1
    :missing => -1
  }

  fit.first == slip.first
    and fit.end == slip.first + @typed.size + extra_words
    and fit.cost == 1
    and fit.edits.size == 1
    and slip.is_mended_by(@page, fit.edits[0])
}

// Whether one of the fits goes on from this start to the last typed word, with no more edits.
spec fn Search.is_finished_in(self, start: Fit, fits: [Fit]) -> Bool {
  any fit in fits {
    fit.first == start.first
      and fit.end == start.end + @typed.size - start.used
      and fit.cost == start.cost
      and fit.edits == start.edits
  }
}

spec fn Fit.is_start_of(self, slip: Slip) -> Bool {
  @first == slip.first and @end == @first and @used == 0 and @cost == 0 and @edits.is_empty()
}

spec fn Place.has_all_inside(self, found: [Proposal]) -> Bool {
  every each in found {
    if @span.covers(each.span) {
      every change in each.edits { @edits.has(change) }
    }
  }
}

spec fn Place.has_only_edits_of(self, found: [Proposal]) -> Bool {
  every change in @edits {
    any each in found { each.edits.has(change) }
  }
}

spec fn offer_every_edit(offered: [Place], found: [Proposal]) -> Bool {
  every each in found {
    every change in each.edits {
      any place in offered { place.edits.has(change) }
    }
  }
}

spec fn Lack.is_proposed(self, page: [Word], found: [Proposal]) -> Bool {
  any each in found { @is_mended_in(page, each.edits) }
}

// Whether each of these edits adds a mark that was typed.
spec fn Search.adds_typed_marks(self, edits: [Edit]) -> Bool {
  every change in edits {
    change.action is :add(mark) and is_typed_on(@typed, change.typed_before, mark)
  }
}

// Whether the second place is the first, with some typed marks added after its edits.
spec fn Search.is_with_marks(self, before: Place, after: Place) -> Bool {
  after.span == before.span
    and before.edits.is_prefix_of(after.edits)
    and @adds_typed_marks(after.edits[before.edits.size..])
}
