// Makes the fits into the places that the reader is offered.
part of locate

// Two fits are one place if they change the same words, or if one covers all of the other's. Marks
// change no words, so they never make one place out of two.
fn merged(to_reword: [Place], to_mark: [Place]) -> List<Place> {
  claim is_in_reading_order(result)

  // No edit is lost, and none is made up.
  claim has_edits_of(result, to_reword + to_mark) and has_edits_of(to_reword + to_mark, result)

  found = to_reword + to_mark
  unjoined = to_mark.map(each => Stretch { span: each.span, change: each.change })

  // In this order, a stretch that doesn't come after the last place is covered by it.
  stretches =
    (joined_by_change(to_reword) + unjoined).sorted_by(each => (each.span.start, -each.span.end))

  var distinct = List<Place>()
  for index, next in stretches {
    invariant every place in distinct {
      any stretch in stretches[..index] { stretch.span == place.span }
    }

    invariant every stretch in stretches[..index] {
      any place in distinct { place.span.covers(stretch.span) }
    }

    invariant every place in distinct { place.has_all_inside(found) }

    if distinct.last() is some(last) and not last.span.is_before(next.span) { continue }
    distinct.push(next.with_all_inside(found))
  }

  distinct
}

// The extent of some fits that change the same words.
type Stretch { span: Span, change: Span }

fn joined_by_change(found: [Place]) -> List<Stretch> {
  claim every each in found {
    any stretch in result { stretch.span.covers(each.span) }
  }

  var stretches = List<Stretch>()
  for next in found.sorted_by(each => each.change.start) {
    if stretches.last() is some(last) and last.change.overlaps(next.change) {
      stretches[stretches.size - 1] = Stretch {
        span: last.span.joined(next.span),
        change: last.change.joined(next.change),
      }
    } else {
      stretches.push(Stretch { span: next.span, change: next.change })
    }
  }

  stretches
}

// Two stretches may share all of a fit's words, and then the reader could mean it by either.
fn Stretch.with_all_inside(self, found: [Place]) -> Place {
  claim result.span == @span
  claim result.has_all_inside(found)
  claim every change in result.edits {
    any each in found { each.edits.has(change) }
  }

  var place = Place { span: @span, change: @change, edits: [] }
  for each in found {
    if not @span.covers(each.span) { continue }
    place.change = place.change.joined(each.change)
    place.edits += each.edits
  }

  place
}
