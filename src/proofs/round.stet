// Why a question can't tell the reader where an error is.
part of round

// Two pages that read the same ask the same question, or none, wherever their errors are.
// Nothing calls this. It's the proof of that rule, and is written as code because a lemma can't
// make calls that edit a Round.
pub fn proof_that_questions_give_nothing_away(
  take first: Page,
  take second: Page,
  typed: Str,
) -> Bool {
  claim result

  if first.text() != second.text() { return true }
  var one = Round.new(first), other = Round.new(second)
  _ = one.correct(typed)
  _ = other.correct(typed)
  one.stage == other.stage
}
