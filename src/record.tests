import ./helpers { record_of_lookalikes }

test "the kinds that are missed most come first" {
  var record = Record.new()
  record.note(:doubled_word, :missed)
  record.note(:missing_word, :caught)
  for _ in 0..2 { record.note(:respelled_name, :missed) }
  expect record.overlooked() == [:respelled_name, :doubled_word]
}

test "a miss is forgotten after six catches" {
  var record = Record.new()
  record.note(:doubled_word, :missed)
  for _ in 0..5 { record.note(:doubled_word, :caught) }
  expect record.weight(:doubled_word) == 2

  record.note(:doubled_word, :caught)
  expect record.weight(:doubled_word) == 1 and record.overlooked().is_empty()
}

test "a strike takes out the latest miss, and no older outcome comes back" {
  (before, after) = each(("✓✓✗✓✓✓✗", "✓✗✓✓✓"), ("✗✓✗✓", "✗✓✓"), ("✓✓", "✓✓"), ("✗", ""), ("", ""))
  var record = record_of_lookalikes(before)
  record.strike(:lookalike_word)
  expect record == record_of_lookalikes(after)
}

test "a strike leaves the other kinds alone" {
  var record = record_of_lookalikes("✗✓")
  record.strike(:doubled_word)
  expect record == record_of_lookalikes("✗✓")
}
