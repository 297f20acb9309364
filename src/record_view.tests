import ./helpers { record_of_misses }

test "of three kinds that were missed, only those ahead of the third are named" {
  one_each: List<Kind> = [:doubled_word, :missing_word, :lookalike_word]
  expect forecast(record_of_misses(one_each)) == "Expect more of the kinds that you've missed."
  expect forecast(record_of_misses(one_each + [:missing_word]))
    == "Expect more missing words, among others."
  expect forecast(record_of_misses(one_each + [:missing_word, :lookalike_word]))
    == "Expect more missing words and lookalike words, among others."
}
