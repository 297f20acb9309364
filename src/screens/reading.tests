// The screen while a page is being read, which must give no error away.
import random
import extra/tui { Frame }
import /src/app { App }
import /src/helpers { harbour_page, page_with, repetitive_page, test_pages }
import /src/page { Goblin, Page }
import /src/typeset
import /src/view { Player, done, escape, frame_after, lit, next_keys, tall }
import ./pages { error_second, mill_page, screen_after }

// A page that reads the same, in which the errors that weren't caught are the author's own words.
fn without_missed_errors(finished: Page) -> Page {
  var twin = Page.new(finished.text())
  for index, span in finished.shown_spans() {
    goblin = finished.goblins[index]
    if goblin.is_caught {
      expect twin.plant(Goblin { ..goblin, span, is_caught: false })
    }
  }

  twin
}

test "a page is shown with its lines numbered" {
  screen = screen_after("")
  expect screen.contains("page 1 of 2") and screen.contains("2 the mill, and lost there way.")
}

test "the heading is one solid bar" {
  expect frame_after(mill_page(), "").runs()[0].all(run => run.style.reverse)
}

test "the hint says that a mark has to be typed, and all of it fits below the longest page" {
  longest = typeset.pages("Yes.\n\n".repeat(16))[0]
  screen = frame_after(Page.new(longest), "").text()
  expect screen.contains("A capital, full stop or quotation mark has to be typed to count.")
  expect screen.contains("don't add a wrong one.") and screen.contains(" 16    Yes.")
}

test "so does the reply to words that are on the page, whether or not a mark is missing there" {
  keys = each("harbour it\r", "harbour, It\r", "quarter past six\r")
  frame = frame_after(harbour_page(), keys)
  expect frame.text().contains("The page already reads that way.")
  expect frame.text().contains("A capital, full stop or quotation mark has to be typed to count.")
  expect frame.runs() == frame_after(Page.new(harbour_page().text()), keys).runs()
}

test "a correction mends the page, and only the errors that are left light up" {
  frame = frame_after(mill_page(), "lost their\r")
  expect frame.text().contains("lost their way")
    and frame.text().contains("Caught: lookalike word.")
  expect lit(frame, :caught) == ["their"] and not frame.text().contains("Read: lost")

  finished = frame_after(mill_page(), "lost their\rthe mile\r{done}")
  expect lit(finished, :missed) == ["the", "the"]
  expect finished.text().contains("You caught 1 of 2 goblins, with 1 false alarm.")
}

test "a draft that found no place stays until it's cleared" {
  expect screen_after("purple\r").contains("Nothing on the page")
  expect screen_after("purple\r").contains("Read: purple")
  expect not screen_after("purple\r{escape}").contains("purple")
}

test "a new page starts with no draft and no reply" {
  screen = screen_after("purple\r{done}{done}\r")
  expect screen.contains("Type a few words") and not screen.contains("purple")
}

test "no keys break the screen, whatever its size" (choices: List<u8>, columns: u8, rows: u8) {
  var player = Player.on(error_second(), (columns % 100, rows % 30))
  _ = player.press("")
  for choice in choices.first_items(30) {
    if choice % 3 == 0 { _ = player.press("their\r") } else { player.press_active_key(choice / 3) }
    expect player.app.round.page.clean
      == [error_second().clean, "The second page."][player.app.page_index]
  }
}

test "until the end, a page with errors looks just like a clean one with those words" {
  expect frame_after(mill_page(), "").runs() == frame_after(Page.new(mill_page().text()), "").runs()
}

test "a false alarm looks the same at an error, beside one and on a clean page" {
  keys = each("lost three way\r", "last there\r", "they want\r")
  frame = frame_after(mill_page(), keys)
  expect frame.text().contains("Stet.")
  expect frame.runs() == frame_after(Page.new(mill_page().text()), keys).runs()
}

test "a catch doesn't show whether any error is left" {
  last_error = page_with("They went to the\nthe mill, and lost their way.", [
    (:lookalike_word, "their", "there"),
  ])
  frame = frame_after(mill_page(), "lost their\r")
  expect frame.text().contains("Caught")
  expect frame.runs() == frame_after(last_error, "lost their\r").runs()
}

test "whatever the reader does, the errors that she misses leave no trace until the end" (
  seed: Int,
) {
  var rng = random.new(seed)
  pages = test_pages() + [repetitive_page(edit rng)]
  size = if rng.chance(0.5) { (80, 24) } else { (50, 12) }
  var player = Player.on(App.new(pages, rng.below(pages.size), seed).round.page, size)
  var steps = List<(Text, Frame)>(), keys = ""
  for _ in 0..12 {
    steps.push((keys, player.press(keys)))
    keys = next_keys(player.app.round, edit rng)
  }

  var twin = Player.on(without_missed_errors(player.app.round.page), size)
  for (pressed, frame) in steps { expect twin.press(pressed).runs() == frame.runs() }

  missed = player.app.round.page.goblins.filter(goblin => not goblin.is_caught)
  end = frame_after(player.app.round.page, done, tall)
  expect lit(end, :missed)
    == missed.flat_map(goblin => goblin.wrong.trim().lines().map(line => copy line))
  expect end.text().count(": read “") == missed.size
}
