// How false alarms are shown: in blue at once, and with dots and a note at the end.
import random
import /src/app { App }
import /src/helpers {
  page_with, punctuated_page, repetitive_page, story_pages, test_pages, without_white_space,
}
import /src/page { Page }
import /src/view {
  Player, done, dotted, escape, frame_after, left_arrow, lit, next_keys, page_down, pointed_at,
  right_arrow, rows_under, shows, style_of,
}
import ./pages { mill_page, two_dogs }

// The first page of the story, with its one error far from the words that these tests name.
fn story_page() -> Page {
  page_with(story_pages[0], [(:transposed_letters, "crossing", "corssing")])
}

// Line 3 begins "She had bag of books".
fn bagless_page() -> Page {
  page_with(story_pages[0], [(:missing_word, "had a bag", "had bag")])
}

test "a false alarm's words turn blue and italic at once, and still are at the end" {
  (typed, blue): (Text, List<Text>) = each(
    ("bag of hooks", ["bag of books"]),
    ("ferry", ["Skerry"]),
    ("from her Uncle in", ["from her", "uncle in"]),
  )
  frame = frame_after(story_page(), "{typed}\r" + each("", done, "{done}s"))
  expect lit(frame, :false_alarm) == blue
}

test "the blue keeps to its words when a catch moves them" {
  frame = frame_after(bagless_page(), "letter form her\rhad a bag\r" + each("", done))
  expect frame.text().contains("3 She had a bag")
    and lit(frame, :false_alarm) == ["letter from her"]
}

test "only the place that's chosen turns blue, and a question shows only its own places" {
  expect lit(frame_after(two_dogs(), "The dog\r{escape}"), :false_alarm).is_empty()

  keys = "The dog\r{right_arrow}\r"
  line = frame_after(two_dogs(), keys).runs()[1]
  blue = line.find_where(run => run.style == style_of(:false_alarm)) else panic("nothing is blue")
  expect line[blue].text == "the dog" and line[blue + 1].text.starts_with(" next door.")
  expect line.count(run => run.style == style_of(:false_alarm)) == 1

  expect frame_after(two_dogs(), "It ruined\r{keys}The dog\r").runs()
    == frame_after(two_dogs(), "The dog\r").runs()
}

test "the original and the next page show no false alarms" {
  keys = done + each("o", "\r", "\r{done}")
  expect frame_after(story_page(), "bag of hooks\r{keys}").runs()[..14]
    == frame_after(story_page(), keys).runs()[..14]
  expect frame_after(story_page(), "bag of hooks\r{done}oo").runs()
    == frame_after(story_page(), "bag of hooks\r{done}").runs()
}

test "a missed error lights up over the blue, and a caught one stays blue" {
  keys = "lost three way\r"
  missed = frame_after(mill_page(), keys + done)
  expect lit(missed, :missed) == ["the", "the", "there"]
  expect lit(missed, :false_alarm) == ["lost ", " way"]
  expect lit(frame_after(mill_page(), "{keys}lost their\r" + each("", done)), :false_alarm)
    == ["lost their way"]
}

test "a false alarm gets its dots and note at the end, and not before" {
  keys = each("bag of hooks\r", "  bag of hooks \r", "\u{a0}bag of hooks\u{3000}\r")
  expect rows_under(frame_after(story_page(), keys), 3).is_empty()

  frame = frame_after(story_page(), keys + each(done, "{done}oo"))
  expect frame.text().contains("\n  3 She had a bag of books in")
  expect rows_under(frame, 3) == ["              ............ stet: you typed “bag of hooks”"]
  expect frame.text().contains("with 1 false alarm.")
}

test "the dots are under the words that it was judged at, or their last line's part" {
  ferry = frame_after(story_page(), "ferry\r{done}")
  expect ferry.text().contains("\n  1    The last ferry to Skerry Point")
  expect rows_under(ferry, 1) == ["                         ...... stet: you typed “ferry”"]

  uncle = frame_after(story_page(), "from her Uncle in\r{done}")
  expect rows_under(uncle, 3).is_empty()
  expect rows_under(uncle, 4) == ["    ........ stet: you typed “from her Uncle in”"]
}

test "the dots keep to their words when a catch moves them" {
  frame = frame_after(bagless_page(), "letter form her\rhad a bag\r{done}")
  expect frame.text().contains("\n  3 She had a bag of books in one hand and a letter from her\n")
  expect rows_under(frame, 3) == ["           stet: you typed “letter form her” ..............."]
}

test "each false alarm has its own note, and words that cost nothing have none" {
  keys = "bag of hooks\rbag of hooks\rquarter past six\r{escape}zzzz qqqq xxxx\r{escape}{done}"
  frame = frame_after(story_page(), keys)
  expect frame.text().contains("with 2 false alarms.") and frame.text().count("stet:") == 2
  expect rows_under(frame, 3)
    == List.filled(2, "              ............ stet: you typed “bag of hooks”")
}

test "a line's misses come first, and then its false alarms in reading order" {
  expect rows_under(frame_after(bagless_page(), "one band\rShe hid\r{done}"), 3) == [
    "        ^^^^^^^ missing word: read “had a bag”",
    "    ....... stet: you typed “She hid”",
    "                            ........ stet: you typed “one band”",
  ]
}

test "a false alarm can't be struck" {
  keys = "bag of hooks\r{done}s"
  expect shows(
    story_page(),
    keys + each("", left_arrow, right_arrow),
    "1 of 1, on line 12: “corssing”",
  )
  expect shows(story_page(), "{keys}\r", "0 of 0 goblins, with 1 false alarm and 1 struck.")
  expect shows(story_page(), "{keys}\r", "“bag of hooks”\n")
  expect not shows(story_page(), "{keys}\r", "s strike")
}

test "a page with no errors still shows its false alarms" {
  expect shows(two_dogs(), "It ruined\r{done}", "......... stet: you typed “It ruined”")
}

test "all of a long correction can be read, by scrolling if need be" {
  typed = "bag of" + " - ".repeat(300) + "hooks"
  var player = Player.on(story_page(), (80, 12))
  var seen = player.press("\x1b[200~{typed}\x1b[201~\r{done}").text()
  expect seen.contains("stet: you typed “bag of") and not seen.contains("hooks”")
  for _ in 0..3 { seen.add(player.press(page_down).text()) }

  expect seen.contains("hooks”")
  expect without_white_space(frame_after(story_page(), "{typed}\r{done}", (80, 40)).text())
    .contains(without_white_space("stet: you typed “{typed}”"))
}

test "whatever the reader does, each false alarm has one note, and nothing else changes" (
  seed: Int,
) {
  var rng = random.new(seed)
  pages = test_pages() + [repetitive_page(edit rng), punctuated_page(edit rng)]
  page = App.new(pages, rng.below(pages.size), seed).round.page
  var player = Player.on(page, (200, 50))

  // `catches` has the keys of just the corrections that caught something.
  var raised = List<Text>(), catches = List<Text>(), attempt = List<Text>(), typed = ""
  for _ in 0..14 {
    keys = next_keys(player.app.round, edit rng)
    if player.app.round.stage is :reading {
      attempt.clear()
      typed = keys.trim_prefix(escape).trim()
    }

    attempt.push(keys)
    screen = player.press(keys).text()
    expect not screen.contains("stet:")
    if screen.contains("Stet. That isn't") { raised.push("“{typed}”") }
    if screen.contains("Caught: ") { catches.extend(attempt) }
  }

  frame = player.press("{escape}{escape}{done}")
  expect page.goblins.is_empty() or frame.text().contains("with {raised.size} false alarm")
  expect player.app.round.false_alarms.size == raised.size

  text = player.app.round.page.text()
  var expected = List<(Int, Text, Text)>()
  for index, alarm in player.app.round.false_alarms {
    last_part = alarm.span.in_text(text).split('\n').last() else panic("it has words")
    expected.push((text[..alarm.span.end].lines().size, last_part.trim(), raised[index]))
  }

  expect dotted(frame).sorted() == expected.sorted()

  // A reader who raised none has the same page, the same record and the same misses lit up.
  var careful = Player.on(page, (200, 50))
  careful_frame = careful.press(catches.join("") + done)
  expect careful.app.round.false_alarms.is_empty()
  expect careful.app.round.page == player.app.round.page and careful.app.record == player.app.record
  expect lit(frame, :missed) == lit(careful_frame, :missed)
  expect pointed_at(frame) == pointed_at(careful_frame)
}
