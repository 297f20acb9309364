// Where a correction goes, and the question when it could go in several places.
import /src/helpers { page_with }
import /src/page { Page }
import /src/view { Player, done, escape, frame_after, left_arrow, lit, right_arrow, shows }
import ./pages { dog_page, error_first, error_second, two_dogs }

// It reads "Get cat.", and then the rest.
fn get_cat(rest: Str) -> Page {
  page_with("Get a cat.{rest}", [(:missing_word, "Get a cat", "Get cat")])
}

test "the question looks the same, wherever the error is" {
  keys = "their\r" + each("", left_arrow, right_arrow, escape)
  frame = frame_after(error_first(), keys)
  expect frame.runs() == frame_after(error_second(), keys).runs()
  expect frame.runs() == frame_after(Page.new(error_first().text()), keys).runs()
}

test "the arrows choose a place, and Enter corrects it" {
  frame = frame_after(error_second(), "their\r{right_arrow}")
  expect lit(frame, :offered) == ["there"] and lit(frame, :selected) == ["there"]
  expect frame.text().contains("2 of 2, on line 2: for “there” read “their”")

  expect frame_after(error_second(), "their\r\r").text().contains("Stet.")
  expect frame_after(error_second(), "their\r{left_arrow}\r").text().contains("Lost their way")
}

test "after going back, the draft can be added to" {
  expect shows(error_second(), "their\r{escape} way\r", "Lost their way")
}

test "going back from a question asks for more words, and keeps the draft" {
  screen = frame_after(two_dogs(), "The dog\r{escape}").text()
  expect screen.contains("That could go in several places. Add a word or two.")
  expect screen.contains("Read: The dog")
}

test "the selected place is scrolled into view" {
  page = Page.new("* * *\n".repeat(12) + "Look there.\n" + "* * *\n".repeat(12) + "Sit there.")
  var player = Player.on(page, (60, 10))
  for (keys, line) in [("their\r", "13 Look"), (right_arrow, "26 Sit"), (right_arrow, "13 Look")] {
    expect player.press(keys).text().contains(line)
  }
}

test "a place for a missing first word is offered along with others that are as close" {
  page = get_cat(" A cap is on it.")
  expect shows(page, "a cat\r", "1 of 2, on line 1: for “cat” read “a cat”")
  expect shows(page, "a cat\r{right_arrow}", "2 of 2, on line 1: for “A cap” read “a cat”")
  expect shows(page, "a cat\r\r{done}", "1 of 1 goblin, with 0 false alarms")
  expect shows(page, "a cat\r{right_arrow}\r", "Get cat. A cap is on it.")
  expect shows(page, "a cat\r{right_arrow}\r{done}", "0 of 1 goblin, with 1 false alarm")
  expect shows(page, "get a cat\r", "Caught: missing word.")
}

test "the question is the same where no word is missing" {
  page = get_cat(" A cap is on it.")
  clean = Page.new(page.text())
  keys = "a cat\r" + each("", right_arrow)
  expect frame_after(clean, keys).runs() == frame_after(page, keys).runs()

  var player = Player.on(clean)
  expect player.press("{keys}\r").text().contains("Stet.")
    and player.app.round.false_alarms.size == 1
}

test "two ways to fit a correction to the same words are one place" {
  page = get_cat(" Get at it.")
  expect shows(page, "get a\r", "1 of 2, on line 1: for “Get” read “get a”")
  expect shows(page, "get a\r{right_arrow}", "2 of 2, on line 1: for “Get at” read “get a”")
  expect shows(page, "get a\r\r", "Caught: missing word.")
}

test "a missing word is caught though the typed words stand elsewhere" {
  page = get_cat(" A cat is fun.")
  expect shows(page, "a cat\r", "Caught: missing word.")
  expect shows(page, "a cat\ra cat\r", "The page already reads that way.")
  expect shows(page, "a cat\ra cat\r{done}{done}", "1 of 1 goblin, with 0 false alarms")
}

test "a missing word that's typed over its neighbor is a false alarm" {
  page = page_with("We go to bed. So do I.", [(:missing_word, "go to bed", "go bed")])
  expect shows(page, "to\r", "1 of 3, on line 1: for “go” read “to”")
  expect shows(page, "to\r\r", "We go bed.")
  expect shows(page, "to\r\r{done}", "0 of 1 goblin, with 1 false alarm")
}

test "the wrong small word is a false alarm" {
  expect shows(get_cat(""), "of cat\rget to\r{done}", "0 of 1 goblin, with 2 false alarms")
}

test "a word that can't go missing isn't put in at the end of a correction" {
  page =
    page_with("The cat saw the harbour. The end.", [(:transposed_letters, "harbour", "habrour")])
  expect shows(page, "the harbour\r", "Caught: transposed letters.")
}

test "a capital that could go in two places is asked about, unless more words settle it" {
  expect shows(dog_page(), "The dog\r", "That could go in 2 places.")
  expect shows(dog_page(), "The dog\r\r", "Caught: missing capital.")
  expect shows(dog_page(), "The dog\r{right_arrow}\r{done}", "0 of 1 goblin, with 1 false alarm")
  expect shows(dog_page(), "rained. The dog\r", "Caught: missing capital.")
}

test "the question is the same where the author left the capital out" {
  keys = "The dog\r" + each("", right_arrow)
  expect frame_after(dog_page(), keys).runs()
    == frame_after(Page.new(dog_page().text()), keys).runs()
}
