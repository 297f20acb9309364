import ./helpers { harbour_page, page_with, story_pages }
import ./typeset

// It reads "They went to the / the old mill with a bag flour, and lost there way in the drak."
fn mill_round() -> Round {
  Round.new(
    page_with("They went to the\nold mill with a bag of flour, and lost their way in the dark.", [
      (:doubled_word, "the\n", "the\nthe "),
      (:missing_word, "bag of flour", "bag flour"),
      (:lookalike_word, "their", "there"),
      (:transposed_letters, "dark", "drak"),
    ])
  )
}

test "correcting every error gives the original back" {
  var round = mill_round()
  expect round.correct("Lost their way") == :caught([:lookalike_word])
  expect round.correct("dark") == :caught([:transposed_letters])
  expect round.correct("to the old") == :caught([:doubled_word])
  expect round.correct("a bag of") == :caught([:missing_word])
  expect round.page.text() == round.page.clean and round.false_alarms.size == 0
}

test "a wrong correction changes nothing, and doesn't say whether it was near an error" {
  var round = mill_round()
  typed = each("lost three way", "bag with flour", "old mile", "lost their day", "with bag")
  expect round.correct(typed) == :false_alarm
  expect round.page.text() == mill_round().page.text() and round.false_alarms.size == 1
}

test "one correction can catch two errors" {
  var round = mill_round()
  expect round.correct("their way in the dark") == :caught([:lookalike_word, :transposed_letters])
}

test "a correction that ends on a doubled word takes it out only if nothing else changes" {
  var round = Round.new(page_with("Get a cat and go to the\nmill.", [
    (:missing_word, "Get a cat", "Get cat"),
    (:doubled_word, "the\n", "the\nthe "),
  ]))
  expect round.correct("get a cat and go to the") == :caught([:missing_word])
  expect round.correct("get a cat and go to the") == :caught([:doubled_word])
}

test "so does one that begins on a doubled word" {
  var round = mill_round()
  expect round.correct("the old mill with a bag of flour") == :caught([:missing_word])
  expect round.correct("the old mill with a bag of flour") == :caught([:doubled_word])
}

test "an error that's copied out unnoticed isn't caught, and doesn't spoil the one that is" {
  var round = mill_round()
  typed = each("their way in the drak", "the old mill with a bag flour and lost their")
  expect round.correct(typed) == :caught([:lookalike_word])
}

test "an error can't be caught twice, and words with no place cost nothing" {
  var round = mill_round()
  _ = round.correct("in the dark")
  expect round.correct("in the dark") == :already_reads_so
  expect round.correct("purple monkeys") == :no_such_place and round.false_alarms.size == 0
}

// It reads "Over there, they lost there way."
fn two_theres() -> Round {
  Round.new(page_with("Over there, they lost their way.", [(:lookalike_word, "their", "there")]))
}

test "when several places fit, only the one that's chosen is judged" {
  var round = two_theres()
  expect round.correct("their") == :several_places
  expect round.stage is :asking(question) and question.places.size == 3

  (index, reply) =
    each((0, Reply.false_alarm), (1, Reply.false_alarm), (2, Reply.caught([:lookalike_word])))
  expect round.answer(index) == reply and round.stage is :reading
}

test "a question can be withdrawn at no cost" {
  var round = two_theres()
  _ = round.correct("their")
  round.withdraw_question()
  expect round == two_theres()
}

test "a wrong word gets no credit from a right one that's typed farther on" {
  var round = Round.new(page_with("It was the age of wisdom, it was the age of foolishness.", [
    (:missing_word, "age of wisdom", "age wisdom"),
  ]))
  typed = each("to wisdom it was the age of", "the age to wisdom it was the age of")
  expect round.correct(typed) == :false_alarm
  expect round.correct(typed.replace("to ", "of ")) == :caught([:missing_word])
}

test "a sentence that's typed out right catches all four of its errors" {
  clean = "She had some books in one hand and a letter from her uncle in the other, "
    + "which said that the lighthouse was quite dry."
  var round = Round.new(page_with(clean, [
    (:transposed_letters, "books", "bokos"),
    (:lookalike_word, "from", "form"),
    (:transposed_letters, "other", "ohter"),
    (:lookalike_word, "quite", "quiet"),
  ]))
  expect round.correct(clean) is :caught(_) and round.page.text() == clean
}

// The second line has two errors.
fn refrain_after(first_line: Str) -> Round {
  Round.new(page_with("{first_line},\nAnd miles to go before I sleep.", [
    (:transposed_letters, "miles", "mlies"),
    (:transposed_letters, "sleep", "selep"),
  ]))
}

test "a refrain with two errors is caught, though it's right the first time" {
  var round = refrain_after("And miles to go before I sleep")
  expect round.correct("and miles to go before I sleep") is :caught([_, _])
}

test "a line with two errors is offered, though another line is closer" {
  var round = refrain_after("And miles to go before I weep")
  expect round.correct("and miles to go before I sleep") == :several_places
  expect round.answer(1) is :caught([_, _])
}

fn reply_to(typed: Str, clean: Str, error: (Kind, Str, Str)) -> Reply {
  var round = Round.new(page_with(clean, [error]))
  round.correct(typed)
}

test "a letter with a stroke, or a ligature, can be typed plainly" {
  (name, plain) = each(("Søren", "Soren"), ("Łódź", "Lodz"), ("Işık", "isik"), ("Cæsar", "Caesar"))
  expect reply_to("about {plain}", "Ask about {name}.", (:transposed_letters, "about", "abuot"))
    is :caught(_)
}

test "a word with another vowel sign is another word" {
  expect reply_to("कुलम है", "यह कलम है", (:transposed_letters, "कलम", "कमल")) is not :caught(_)
}

test "an apostrophe beside an error needn't be typed" {
  expect reply_to("I dont know how", "I don't know how.", (:lookalike_word, "know", "now"))
    is :caught(_)
  expect reply_to(
    "in a mans coat",
    "A woman in a man’s coat.",
    (:missing_word, "in a man’s", "in man’s"),
  ) is :caught(_)
}

test "an apostrophe still counts where it makes another word of a lookalike" {
  expect reply_to("its cold", "So it's cold.", (:lookalike_word, "it's", "its")) is not :caught(_)
  expect reply_to("it’s cold", "So it's cold.", (:lookalike_word, "it's", "its")) is :caught(_)
  expect reply_to("we're cold", "We were cold.", (:lookalike_word, "were", "where")) == :false_alarm
}

test "only a missed error can be struck, once, and after the page has ended" {
  var round = mill_round()
  _ = round.correct("a bag of")
  expect round.strikable().is_empty()

  round.finish()
  expect round.strikable() == [0, 2, 3]
  round.strike(2)
  expect round.strikable() == [0, 3]
}

test "a mark that's added where none is missing is a false alarm" {
  var round = Round.new(Page.new("It left at a quarter past six, and Marian caught it."))
  expect round.correct(each("quarter Past six", "six.", `"Marian`)) == :false_alarm
  expect round.correct("quarter past six") == :already_reads_so and round.false_alarms.size == 1
}

test "marks make no difference to catching a wrong word" {
  typed = each("one hand", "One hand.", "ONE HAND", `"one" "hand"`)
  expect reply_to(
    typed,
    "She had books in one hand and a letter.",
    (:lookalike_word, "hand", "band"),
  ) == :caught([:lookalike_word])
}

test "a missing full stop is caught by typing it after its word" {
  var round = Round.new(harbour_page())
  expect round.correct(each("harbour.", "harbour. it", "the harbour. It did not Say"))
    == :caught([:missing_full_stop])
  expect round.page.text() == story_pages[0] and round.false_alarms.size == 0
}

test "its words without it cost nothing, like any others that are on the page" {
  var round = Round.new(harbour_page())
  expect round.correct(each("harbour it", "harbour, It", "quarter past six")) == :already_reads_so
  expect round == Round.new(harbour_page())
}

test "a wrong mark or a wrong word within two of it spoils the catch" {
  var round = Round.new(harbour_page())
  typed = each(`harbour."`, "Harbour.", "at. the harbour.", "harbour. it Did", "harbour. it does")
  expect round.correct(typed) == :false_alarm and round.page == harbour_page()
}

// It reads "in the other. the letter said", with any other errors.
fn letter_round(others: [(Kind, Str, Str)]) -> Round {
  Round.new(page_with(story_pages[0], others + [(:missing_capital, "The| letter", "the")]))
}

test "a missing capital is caught by typing it" {
  var round = letter_round([])
  expect round.correct(each("other. The letter", "other The letter")) == :caught([:missing_capital])
  expect round.page.text() == story_pages[0]
}

test "scattering marks about is one false alarm, and the page stands" {
  var round = letter_round([])
  expect round.correct(each("other. The Letter", `"OTHER. THE LETTER."`)) == :false_alarm
  expect round.false_alarms.size == 1 and round.page == letter_round([]).page
}

test "one correction can catch a missing mark and a wrong word" {
  var round = letter_round([(:transposed_letters, "lighthouse", "lihgthouse")])
  expect round.correct("other. The letter said that the lighthouse was")
    == :caught([:missing_capital, :transposed_letters])
}

test "in lower case it catches just the wrong word, and the mark can be caught afterwards" {
  var round = letter_round([(:transposed_letters, "lighthouse", "lihgthouse")])
  expect round.correct("other. the letter said that the lighthouse was")
    == :caught([:transposed_letters])
  expect round.correct("The letter") == :caught([:missing_capital]) and round.false_alarms.size == 0
}

// It reads `"You're late, said the boy.`
fn late_round() -> Round {
  Round.new(page_with(story_pages[1], [(:missing_quote, `late,"`, "late,")]))
}

test "a missing quotation mark is caught by one of any shape, and the author's comes back" {
  var round = late_round()
  expect round.correct(each(`late," said`, "late” said")) == :caught([:missing_quote])
  expect round.page.text() == story_pages[1]

  var curly =
    Round.new(page_with("“You’re late,” said he.", [(:missing_quote, "“You’re", "You’re")]))
  expect curly.correct(`"youre`) == :caught([:missing_quote])
  expect curly.page.text() == "“You’re late,” said he."
}

test "one on the wrong word or the wrong side is a false alarm, and none costs nothing" {
  var round = late_round()
  expect round.correct(each(`late, "said`, `"late said`, `"late" said`)) == :false_alarm
  expect round.correct(each("late said", "late,' said")) == :already_reads_so
  expect round.false_alarms.size == 1 and round.page == late_round().page
}

test "a word with both quotation marks needs the one that's missing" {
  error = (Kind.missing_quote, `Go"`, "Go")
  expect reply_to(`"Go`, `He said "Go" twice.`, error) == :already_reads_so
  expect reply_to(each(`go"`, `"Go"`), `He said "Go" twice.`, error) == :caught([:missing_quote])
}

fn false_alarm_words(round: Round) -> List<Text> {
  text = round.page.text()
  round.false_alarms.map(alarm => copy alarm.span.in_text(text))
}

test "each false alarm is kept, with the words that it was tried on and what was typed" {
  var round = Round.new(Page.new(story_pages[0]))
  for typed in ["bag of hooks", "quarter past six", "ferry", "zzzz qqqq xxxx", "bag of hooks"] {
    _ = round.correct(typed)
  }

  expect false_alarm_words(round) == ["bag of books", "Skerry", "bag of books"]
  expect round.false_alarms.map(alarm => alarm.typed) == ["bag of hooks", "ferry", "bag of hooks"]
}

test "after a question, a false alarm is on the place that was chosen" {
  var round = two_theres()
  _ = round.correct("their")
  expect round.answer(1) == :false_alarm and false_alarm_words(round) == ["they"]
}

test "false alarms keep to their words when one correction catches several errors" {
  var round = mill_round()
  for typed in ["They want", "old mile", "flour end lost"] {
    expect round.correct(typed) == :false_alarm
  }

  expect round.correct("to the old mill with a bag of flour")
    == :caught([:doubled_word, :missing_word])
  expect false_alarm_words(round) == ["They went", "old mill", "flour, and lost"]
}

// It reads `“I wonder… He left.`
fn wonder_round() -> Round {
  Round.new(page_with("“I wonder…” He left.", [(:missing_quote, "wonder…”", "wonder…")]))
}

test "a quotation mark after an ellipsis is caught with three dots, the ellipsis or neither" {
  var round = wonder_round()
  expect round.correct(each(`wonder..."`, `wonder…"`, `wonder"`)) == :caught([:missing_quote])
  expect round.page.text() == "“I wonder…” He left." and round.false_alarms.size == 0
}

test "the three dots alone don't catch it" {
  var round = wonder_round()
  expect round.correct("wonder...") == :already_reads_so and round == wonder_round()
}

test "an ellipsis that's typed the other way doesn't spoil a catch, and costs nothing" {
  (written, typed) = each(("…", "..."), ("...", "…"))
  clean = "We waited{written} and waited. We left."
  var round = Round.new(page_with(clean, [(:missing_capital, "We| waited", "we")]))
  expect round.correct("We waited{typed} and") == :caught([:missing_capital])
  expect round.correct("waited{typed} and") == :already_reads_so and round.false_alarms.size == 0
}

test "an ellipsis catches a missing full stop" {
  var round =
    Round.new(page_with("So it went. It rained.", [(:missing_full_stop, "went.", "went")]))
  expect round.correct("went…") == :caught([:missing_full_stop])
  expect round.page.text() == "So it went. It rained."
}

test "guillemets, spaced dots, hyphens and numbers have to be typed as the page parts them" {
  (clean, capitalized, wrong, right) = each(
    ("So «no» it is.", "So", `So "no"`, "So «no»"),
    ("“I wonder . . .” He left.", "I", `"I wonder..."`, `"I wonder . . ."`),
    ("We go to-morrow.", "We", "We go tomorrow", "We go to morrow"),
    ("We owe 1,000.", "We", "We owe 1000", "We owe 1,000"),
  )
  error = (Kind.missing_capital, capitalized, capitalized.lower_ascii()[..])
  var round = Round.new(page_with(typeset.pages(clean)[0], [error]))
  expect round.correct(wrong) == :false_alarm
  expect round.correct(right) == :caught([:missing_capital])
}

test "a hyphen at the end of a line still parts two words" {
  clean = "the pas-\nsengers knew it."
  error = (Kind.lookalike_word, "knew", "new")
  expect reply_to(each("pas sengers knew", "pas-sengers knew"), clean, error) is :caught(_)
  expect reply_to("passengers knew", clean, error) is not :caught(_)
}

test "a common word's capital is caught after a name that keeps its own" {
  expect reply_to("The sun", "Rose sat. The sun rose.", (:missing_capital, "The", "the"))
    == :caught([:missing_capital])
}

test "an error in the last word of a run that's wider than a line is caught" {
  prose = "The last ferry to Skerry Point left from the old stone lighthouse."
  clean = typeset.pages(prose.replace(" ", "\u{a0}"))[0]
  error = (Kind.transposed_letters, "light", "lgiht")
  expect reply_to(each("lighthouse", "stone lighthouse"), clean, error)
    == :caught([:transposed_letters])
}
