// The kinds of error that can be planted.
pub table Kind       | label: Str               | plural: Str {
  doubled_word       | "doubled word"           | "doubled words"
  missing_word       | "missing word"           | "missing words"
  lookalike_word     | "lookalike word"         | "lookalike words"
  lookalike_letter   | "lookalike letter"       | "lookalike letters"
  transposed_letters | "transposed letters"     | "transposed letters"
  respelled_name     | "name spelled two ways"  | "names spelled two ways"
  missing_full_stop  | "missing full stop"      | "missing full stops"
  missing_capital    | "missing capital"        | "missing capitals"
  missing_quote      | "missing quotation mark" | "missing quotation marks"
}

// An error of such a kind leaves every word spelled as it was.
pub fn Kind.is_missing_mark(self) -> Bool {
  self is :missing_full_stop | :missing_capital | :missing_quote
}
