// The kinds of error that can be planted.
pub table Kind       | label: Str           | plural: Str {
  doubled_word       | "doubled word"       | "doubled words"
  missing_word       | "missing word"       | "missing words"
  transposed_letters | "transposed letters" | "transposed letters"
}
