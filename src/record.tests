test "the kinds that are missed most come first" {
  var record = Record.new()
  record.note(:doubled_word, :missed)
  record.note(:missing_word, :caught)
  for _ in 0..2 { record.note(:respelled_name, :missed) }
  expect record.overlooked() == [:respelled_name, :doubled_word]
}

test "a miss is forgotten after six catches" {
  var record = Record.new()
  record.note(:doubled_word, :missed)
  for _ in 0..5 { record.note(:doubled_word, :caught) }
  expect record.weight(:doubled_word) == 2

  record.note(:doubled_word, :caught)
  expect record.weight(:doubled_word) == 1 and record.overlooked().is_empty()
}
