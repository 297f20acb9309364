// A correction that was judged and caught nothing, and where its words go as the page changes.
import ./span { Span }
import ./words { Word }

// The span is that of its words, in the text that the reader sees now.
pub data FalseAlarm { span: Span, typed: Text }

// The same false alarms, once undoing the error that's shown at `error` has changed the text.
pub fn after_catch(
  alarms: [FalseAlarm],
  error: Span,
  old_text: Str,
  new_text: Str,
) -> List<FalseAlarm> {
  claim are_same_corrections(alarms, result)

  (before, after) = (words.split(old_text), words.split(new_text))
  first_of_error = first_word(before, error)
  alarms.map(alarm => {
    first = moved_word(before, after, first_of_error, first_word(before, alarm.span))
    last = moved_word(before, after, first_of_error, last_word(before, alarm.span))
    FalseAlarm { ..alarm, span: first.joined(last) }
  })
}

// None is lost, added or reworded, though their words may have moved.
pub spec fn are_same_corrections(before: [FalseAlarm], after: [FalseAlarm]) -> Bool {
  after.size == before.size and every index, alarm in before { after[index].typed == alarm.typed }
}

// A missing word comes back straight after its error's first word, and that's where a doubled
// word's second copy goes from, which leaves the first to stand for both. No other catch changes
// the number of words.
fn moved_word(before: [Word], after: [Word], first_of_error: Size, index: Size) -> Span {
  after[if index <= first_of_error { index } else { index + after.size - before.size }].span
}

fn first_word(page: [Word], span: Span) -> Size {
  page.find_where(word => word.span.overlaps(span)) else panic("it covers a word")
}

fn last_word(page: [Word], span: Span) -> Size {
  page.find_last_where(word => word.span.overlaps(span)) else panic("it covers a word")
}
