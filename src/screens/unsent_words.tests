// Ending a page over words that weren't sent.
import random
import /src/helpers { page_with }
import /src/page { Page }
import /src/view { Player, done, escape, frame_after, left_arrow, lit, page_down, shows }
import ./pages { error_second }

// It reads "in one band".
fn band_page() -> Page {
  page_with("She had a bag of books in one hand.", [(:lookalike_word, "hand", "band")])
}

const unsent_warning = "Enter sends your words. Another Ctrl-D ends the page without them."

// These type, edit, send, move the cursor, scroll, paste, redraw, or do nothing.
const other_keys: List<Text> = [
  "their",
  "q",
  " ",
  "\u{a0}",
  "\r",
  escape,
  "\x7f",
  "\x15",
  "\t",
  left_arrow,
  "\x1b[A",
  page_down,
  "\x1b[200~way\x1b[201~",
  "\x0c",
  "\x1bOP",
]

test "Ctrl-D keeps a correction that wasn't sent" {
  frame = frame_after(band_page(), "one hand{done}")
  expect frame.text().contains("Read: one hand") and lit(frame, :missed).is_empty()
  expect shows(band_page(), "one hand{done}\r", "Caught: lookalike word.")
  expect shows(band_page(), "one hand{done}\r{done}", "1 of 1 goblin, with 0 false alarms")
}

test "a second Ctrl-D ends the page without it, unless another key came between" {
  expect shows(band_page(), "one hand{done}{done}", "0 of 1 goblin, with 0 false alarms")
  expect shows(band_page(), "one hand{done}s{done}", "Read: one hands")
  expect shows(band_page(), "  {done}", "0 of 1 goblin")
}

test "the warning is the same whether or not the words are right" {
  keys = "one hand{done}"
  expect frame_after(band_page(), keys).runs()
    == frame_after(Page.new(band_page().text()), keys).runs()
}

test "a page ends over unsent words only at a second Ctrl-D in a row, after a warning" (seed: Int) {
  var rng = random.new(seed), player = Player.on(error_second()), was_warned = false
  for _ in 0..30 {
    keys = if rng.chance(0.3) { done } else { rng.choice(other_keys) else panic("there are keys") }
    before = copy player.app
    screen = player.press(keys).text()

    wants_to_end = keys == done and before.round.stage is :reading
    needs_warning = wants_to_end and not before.draft.is_blank() and not was_warned
    expect (player.app.round.stage is :finished) == (wants_to_end and not needs_warning)
    expect screen.contains(unsent_warning) == needs_warning
    if needs_warning {
      expect player.app.draft == before.draft and player.app.round == before.round
    }

    if player.app.round.stage is :finished { return }
    was_warned = needs_warning
  }
}
