// Merges the proposals into the places that the reader is offered.
part of locate

// Two proposals are one place if they change the same words, or if one covers all of the other's.
// Marks change no words, so they never make one place out of two.
fn merged(to_reword: [Proposal], to_mark: [Proposal]) -> List<Place> {
  claim is_in_reading_order(result)

  // No edit is lost, and none is made up.
  claim offer_every_edit(result, to_reword + to_mark)
  claim every place in result { place.has_only_edits_of(to_reword + to_mark) }

  found = to_reword + to_mark

  // In this order, a span that doesn't come after the last place is covered by it.
  spans = (joined_by_change(to_reword) + to_mark.map(each => each.span)).sorted_by(
    span => (span.start, -span.end)
  )

  var distinct = List<Place>()
  for index, next in spans {
    invariant every place in distinct {
      any span in spans[..index] { span == place.span }
    }

    invariant every span in spans[..index] {
      any place in distinct { place.span.covers(span) }
    }

    invariant every place in distinct { place.has_all_inside(found) }

    if distinct.last() is some(last) and not last.span.is_before(next) { continue }
    distinct.push(place_at(next, found))
  }

  distinct
}

// The span of each group of proposals that change the same words.
fn joined_by_change(found: [Proposal]) -> List<Span> {
  claim every each in found {
    any span in result { span.covers(each.span) }
  }

  // `changed` is all that the latest group changes.
  var spans = List<Span>(), changed = Span { start: 0, end: 0 }
  for next in found.sorted_by(each => each.change().start) {
    if spans.last() is some(last) and changed.overlaps(next.change()) {
      spans[spans.size - 1] = last.joined(next.span)
      changed = changed.joined(next.change())
    } else {
      spans.push(next.span)
      changed = next.change()
    }
  }

  spans
}

// The part of its words that would change, from the first edit to the last.
fn Proposal.change(self) -> Span { @edits[0].span.joined(@edits[@edits.size - 1].span) }

// Two places may share all of a proposal's words, and then the reader could mean it by either.
fn place_at(span: Span, found: [Proposal]) -> Place {
  claim result.span == span
  claim result.has_all_inside(found) and result.has_only_edits_of(found)

  var place = Place { span, edits: [] }
  for each in found {
    if span.covers(each.span) { place.edits += each.edits }
  }

  place
}
