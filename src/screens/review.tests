// The end of a page: the misses and their notes, the original, the record and the next page.
import random
import extra/tui
import /src/app { App }
import /src/helpers { harbour_page, page_with, story_pages, test_pages, without_white_space }
import /src/kind { Kind }
import /src/page { Page }
import /src/typeset
import /src/view {
  Player, done, frame_after, lit, missed_words, page_down, pointed_at, shows, tall,
}
import ./pages { dog_page, mill_page, screen_after }

// Some of these words are too long for their notes to fit on one row.
const hard_prose = [
  "We met a pneumonoultramicroscopicsilicovolcanoconiosis of antidisestablishmentarianism here. ",
  "我昨天在图书馆读了一本很有意思的小说，然后回家吃饭。",
  "Get a cat.\n\n",
]

test "missed errors light up at the end, with the right words" {
  frame = frame_after(mill_page(), done)
  expect lit(frame, :missed) == ["the", "the", "there"]
  expect frame.text().contains("^^^ doubled word: read “the”")
  expect frame.text().contains("^^^^^ lookalike word: read “their”")
  expect frame.text().contains("You caught 0 of 2 goblins, with 0 false alarms.")
}

test "every error in the story is lit up and explained" (seed: Int, choice: u8) {
  var player = Player.new(App.new(story_pages, choice % story_pages.size, seed), tall)
  frame = player.press(done)
  goblins = player.app.round.page.goblins
  expect lit(frame, :missed)
    == goblins.flat_map(goblin => goblin.wrong.trim().lines().map(line => copy line))
  expect frame.text().count(": read “") == goblins.size

  // On a screen of 24, a note that's pushed off the end is a Page Down away.
  screens = [done, done + page_down].map(keys => frame_after(player.app.round.page, keys).text())
  for goblin in goblins {
    note = "{goblin.kind.label}: read “{goblin.span.in_text(player.app.round.page.clean).trim()}”"
    expect screens.any(screen => screen.contains(note))
  }
}

test "a missing full stop lights up on its word, and the note puts it back" {
  frame = frame_after(harbour_page(), done)
  expect lit(frame, :missed) == ["harbour"] and pointed_at(frame) == [(6, "harbour")]
  expect frame.text().contains("missing full stop: read “harbour.” ^^^^^^^\n")
}

test "a missing capital or quotation mark lights up on its word too" {
  expect pointed_at(frame_after(dog_page(), done)) == [(1, "the")]
  expect shows(dog_page(), done, "^^^ missing capital: read “The”")

  page = page_with(story_pages[1], [(:missing_quote, `late,"`, "late,")])
  expect pointed_at(frame_after(page, done)) == [(4, "late,")]
  expect shows(page, done, `^^^^^ missing quotation mark: read “late,"”`)
}

test "a note that fits on neither side of its word still points at it" {
  page = page_with(story_pages[0], [(:lookalike_letter, "passengers", "passengcrs")])
  screen = frame_after(page, done).text()
  rows = screen.lines()
  expect rows[8] == "  8    There were only three other passengcrs. Two of them sat"
  expect rows[9] == "                                   ^^^^^^^^^^"
  expect screen.contains("lookalike letter: read “passengers”")
}

test "in any window that the lines fit, each note is whole and points at its own words" (
  seed: Int,
) {
  var rng = random.new(seed)
  pages = test_pages() + hard_prose.flat_map(prose => typeset.pages(prose.repeat(8)))
  page = App.new(pages, rng.below(pages.size), seed).round.page

  // A line's number takes four columns, and the scrollbar one.
  widest = page.text().lines().map(line => tui.display_width(line)).max() else panic("it has lines")
  frame = frame_after(page, done, (widest + 5 + rng.below(30), 80))
  expect pointed_at(frame) == missed_words(page)

  for goblin in page.goblins {
    note = "{goblin.kind.label}: read “{goblin.span.in_text(page.clean)}”"
    expect without_white_space(frame.text()).contains(without_white_space(note))
  }
}

test "a page with no room for errors says so" {
  expect frame_after(Page.new("* * *"), done).text().contains("nowhere for a goblin to hide")
}

test "o shows the original, and goes back" {
  frame = frame_after(mill_page(), "{done}o")
  expect frame.text().contains("2 mill, and lost their way.") and lit(frame, :missed).is_empty()
  expect screen_after("{done}oo") == screen_after(done)
}

test "the end of a page says what's coming, and r shows the record" {
  expect screen_after(done).contains("Expect more doubled words and lookalike words.")
  expect screen_after("lost their\rto the mill\r{done}").contains("Nothing has slipped past you")

  screen = screen_after("lost their\r{done}r")
  expect screen.contains("Expect more doubled words.")
  expect screen.contains("doubled words             · · · · · ✗  1 missed")
  expect screen.contains("lookalike words           · · · · · ✓")
}

test "the record's screen has all nine kinds at 80 by 24, even with a warning below them" {
  var player = Player.on(harbour_page())
  player.app.save_warning = "This page wasn't saved in your record."
  screen = player.press("{done}r").text()
  expect Kind.all.size == 9 and Kind.all.all(kind => screen.contains("  {kind.plural}  "))
  expect screen.contains("missing full stops        · · · · · ✗  1 missed")
  expect screen.contains("Expect more missing full stops.") and screen.contains("wasn't saved")
}

test "Enter turns a finished page, and the first follows the last" {
  expect screen_after("\r").contains("page 1 of 2")
  expect screen_after("{done}\r").contains("page 2 of 2")
  expect screen_after("{done}\r{done}\r").contains("page 1 of 2")
}
