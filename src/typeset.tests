import random { Rng }
import ./helpers { without_white_space }

test "a paragraph is filled and indented, whatever its lines were" {
  expect pages("\u{feff}One\r\ntwo  three.\r\n \r\n\r\n\tFour.\n")
    == ["   One two three.\n   Four."]
}

test "paragraphs that are shown only by indents run together" {
  expect pages("    \"Go,\" said Ann.\n    \"No,\" said Tom.\n")
    == [`   "Go," said Ann. "No," said Tom.`]
}

test "other kinds of line end are read as line ends" {
  expect pages("One\u{2028}two\x0bthree\x0cfour\r\rFive\u{2029}Six")
    == ["   One two three four\n   Five\n   Six"]
}

test "a line with only a no-break space or a wide one is blank" {
  space = each("\u{a0}", "\u{3000}")
  expect pages("One\n{space}\nTwo") == ["   One\n   Two"]
  expect pages(space).is_empty()
}

test "a character that can't be seen is kept, if it isn't white space" {
  expect without_white_space(pages("One\n\u{feff}\nTwo")[0]) == "One\u{feff}Two"
}

test "a line takes as many words as fit its width" {
  expect set_lines("word ".repeat(26))
    == ["  " + " word".repeat(12), "word" + " word".repeat(12), "word"]
}

test "a script without spaces is broken where the line is full" {
  expect set_lines("字".repeat(40)) == ["   " + "字".repeat(30), "字".repeat(10)]
}

test "it's broken after its punctuation, if it has any" {
  sentence = "今天天气很好，我们去公园。"
  expect pages(sentence.repeat(4)) == ["   {sentence}{sentence}\n{sentence}{sentence}"]
}

test "blank prose has no pages" { expect pages(each("", " \n\n\t")).is_empty() }

test "a few lines that are left over join the last page" {
  expect pages("Yes.\n\n".repeat(16)).map(page => page.lines().size) == [16]
  expect pages("Yes.\n\n".repeat(17)).map(page => page.lines().size) == [13, 4]
}

test "only white space changes, and no line is too wide" (parts: List<Text>, copies: u8) {
  prose = "Start " + parts.join(" ").repeat(copies % 20)
  set = pages(prose).join("\n")
  expect without_white_space(set) == without_white_space(prose)
  expect set.lines().all(line => unicode.display_width(line) <= 66)
}

test "a chain of joined emoji that's wider than a line is broken too" {
  expect set_lines("😀\u{200d}".repeat(37)).all(line => unicode.display_width(line) <= 66)
}

test "a line that ends in a letter and a hyphen ends there on the page too" {
  end = each("\n", "\r\n", " \n")
  expect pages("It was a well-{end}known boat, and the pas-{end}sengers knew it.{end}")
    == ["   It was a well-\nknown boat, and the pas-\nsengers knew it."]
}

test "one that ends in a dash doesn't" {
  expect pages("It was late -\nvery late, and dark--\nvery dark.")
    == ["   It was late - very late, and dark-- very dark."]
}

test "nor does one that ends in a digit and a hyphen" {
  expect pages("From 1914-\n18") == ["   From 1914- 18"]
}

test "a paragraph that follows a hyphen is still indented" {
  expect pages("It was a well-\n\nKnown") == ["   It was a well-\n   Known"]
}

test "a run that's joined by no-break spaces is broken at one" {
  prose = "The last ferry to Skerry Point left from the old stone lighthouse."
  expect set_lines(prose.replace(" ", "\u{a0}")).map(line => line.replace("\u{a0}", " "))
    == ["   The last ferry to Skerry Point left from the old stone", "lighthouse."]
}

test "a long compound is broken after a hyphen" {
  expect set_lines("It was a long-ago-and-never-to-be-forgotten-as-long-as-we-remembered day.")
    == ["   It was a long-ago-and-never-to-be-forgotten-as-long-as-we-", "remembered day."]
}

test "a word that's too wide for any line is cut, and loses no letter" {
  expect set_lines("x".repeat(100)) == ["   " + "x".repeat(60), "x".repeat(40)]
}

// Words of up to `widest` columns, with few plain spaces between them.
fn run_on_prose(widest: Int, edit rng: Rng) -> Text {
  letters: List<Text> = ["a", "A", "e\u{301}", "字"]
  gaps: List<Text> = [
    " ",
    "\n\n",
    "-\n",
    "\u{a0}",
    ".\u{a0}“",
    "\u{202f}",
    "\u{3000}",
    "-",
    "\u{2011}",
    "--",
    "—",
    "—“",
    "”—",
    "—(",
    "/",
    "…",
    "，",
    "\"",
  ]
  var prose = ""
  for _ in 0..40 {
    width = if rng.chance(0.2) { rng.between(widest - 12, widest) } else { rng.between(3, 12) }
    letter = letters[rng.below(letters.size)]
    prose.add(letter.repeat(width / unicode.display_width(letter)) + gaps[rng.below(gaps.size)])
  }

  prose
}

test "no word that would fit on a line is cut, whatever joins it to the next" (seed: Int) {
  var rng = random.new(seed)
  prose = run_on_prose(each(66, 72), edit rng)
  set = pages(prose).join("\n")
  expect without_white_space(set) == without_white_space(prose)
  expect set.lines().filter(line => line.is_empty() or unicode.display_width(line) > 66) == []

  var shown = words.split(set).map(word => word.text)
  for word in words.split(prose) {
    var whole = shown.remove(0)
    while unicode.display_width(word.text) > 66 and whole.size < word.text.size {
      whole.add(shown.remove(0))
    }

    expect whole == word.text
  }
}

test "breaking a run leaves each word with the marks that the author gave it" (seed: Int) {
  var rng = random.new(seed)
  prose = run_on_prose(60, edit rng)
  expect words.split(pages(prose).join("\n")).map(word => (word.text, word.marks))
    == words.split(prose).map(word => (word.text, word.marks))
}

test "a word as wide as the widest line gets a line to itself" {
  word = "x".repeat(66)
  expect set_lines("A {word}, b") == ["   A", word, ", b"]
  expect set_lines("{word} b") == ["   ", word, "b"]
  expect set_lines("A\n\nb\n\nc-\n{word}") == ["   A", "   b", "   c-", word]
}

test "a wide run is broken at a space before a dash, and at a dash before other punctuation" {
  (a, b) = ("a".repeat(30), "b".repeat(35))
  expect set_lines("{a}\u{a0}x-{b}") == ["   {a}", "x-{b}"]
  expect set_lines("{a}--x/{b}") == ["   {a}--", "x/{b}"]
  expect set_lines("{a}—‘{b}") == ["   {a}—", "‘{b}"]
  expect set_lines("{a}/{b}") == ["   {a}/", b]
}
