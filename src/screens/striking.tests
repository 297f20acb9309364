// Striking a miss that was still good English.
import random
import /src/app { App }
import /src/helpers { page_with, record_of_lookalikes, story_pages, without_white_space }
import /src/kind { Kind }
import /src/layout
import /src/page { Page }
import /src/view {
  Player, done, escape, frame_after, left_arrow, lit, missed_words, next_keys, page_down,
  pointed_at, right_arrow, tall,
}
import ./pages { screen_after }

fn milk_page() -> Page {
  page_with(
    "Marian woke before the bell and climbed with a can of oil.\n"
      + "Geoffrey brought the milk and the news, both of them\nslightly sour.",
    [
      (:transposed_letters, "before", "beofre"),
      (:lookalike_letter, "climbed", "clirnbed"),
      (:missing_word, "can of oil", "can oil"),
      (:lookalike_word, "brought", "bought"),
      (:doubled_word, "them\n", "them\nthem "),
    ],
  )
}

test "a strike leaves the score and the record, and isn't offered again" {
  var player = Player.on(milk_page(), learned: record_of_lookalikes("✓✓✗✓✓✓"))
  for (keys, text) in [
    ("woke before\rclimbed\rcan of oil\rthe mile\r{done}", "3 of 5 goblins, with 1 false alarm."),
    ("r", "lookalike words           ✓ ✗ ✓ ✓ ✓ ✗"),
    ("rs", "1 of 2, on line 2: “bought”"),
    ("\r", "3 of 4 goblins, with 1 false alarm and 1 struck."),
    ("", "lookalike word: read “brought” (struck)"),
    ("r", "lookalike words           · ✓ ✗ ✓ ✓ ✓"),
    ("rs", "1 of 1, on line 2: “them them”"),
    (right_arrow, "1 of 1, on line 2: “them them”"),
  ] {
    expect player.press(keys).text().contains(text)
  }

  before = copy player.app
  expect player.press(escape).text().contains("3 of 4 goblins")
  expect player.app.round == before.round and player.app.record == before.record
}

test "the arrows move through the misses in reading order, and wrap around" {
  (arrows, chosen) = each(
    ("", "beofre"),
    (right_arrow, "clirnbed"),
    ("\x1b[B\x1b[B", "can oil"),
    ("{left_arrow}\x1b[A", "bought"),
    ("{right_arrow}\rs{right_arrow}", "can oil"),
  )
  expect lit(frame_after(milk_page(), "{done}s{arrows}"), :chosen_miss) == [chosen]
}

test "with every miss struck, they're all still lit up, and nothing is forecast" {
  keys = done + "s\r".repeat(5)
  frame = frame_after(milk_page(), keys)
  expect lit(frame, :missed) == lit(frame_after(milk_page(), done), :missed)
  expect frame.text().count("(struck)") == 5 and not frame.text().contains("s strike")
  expect frame.text().contains("0 of 0 goblins, with 0 false alarms and 5 struck.")
  expect frame.text().contains("Nothing has slipped past you lately.")
  expect frame_after(milk_page(), "{keys}s").runs() == frame.runs()
}

test "s is offered only while a miss is shown, and is a letter until then" {
  expect screen_after(done).contains("s strike") and screen_after("s").contains("Read: s")

  keys = each("lost their\rto the mill\r{done}", "{done}o", "{done}r", "their\r")
  expect not screen_after(keys).contains("s strike")
  expect screen_after("{keys}s") == screen_after(keys)
}

test "the next page starts with nothing struck" {
  screen = screen_after("{done}s\r\r{done}")
  expect screen.contains("page 2 of 2") and not screen.contains("struck")
}

test "the miss that's selected is in view, however she has scrolled" (seed: Int) {
  var rng = random.new(seed)
  app = App.new(story_pages, rng.below(story_pages.size), seed)
  columns = rng.between(40, 90)
  var player = Player.new(app, (columns, rng.between(12, 24))), keys = "{done}s"
  for _ in 0..8 {
    chosen = lit(player.press(keys), :chosen_miss).join("")
    wrong = player.app.round.page.goblins[player.app.chosen_miss()].wrong

    // A wrapped line and its notes can fill the window, and leave no row for a word's second copy.
    if columns < layout.measure + 5 and wrong.cut('\n') is (first_copy, some(_)) {
      expect chosen.starts_with(first_copy.trim())
    } else {
      expect without_white_space(chosen) == without_white_space(wrong)
    }

    scroll = rng.choice(["", page_down, "\x1b[5~"]) else panic("there are keys")
    move = rng.choice([left_arrow, right_arrow, "{escape}s"]) else panic("there are keys")
    keys = scroll + move
  }
}

test "whatever she presses at the end, each miss is pointed at, and struck at most once" (
  seed: Int,
) {
  var rng = random.new(seed)
  var player = Player.new(App.new(story_pages, rng.below(story_pages.size), seed), tall)
  for _ in 0..4 { _ = player.press(next_keys(player.app.round, edit rng)) }
  _ = player.press("{escape}{escape}{done}")
  page = copy player.app.round.page

  // The model is the list of errors that still count.
  var counted = copy page.goblins, selected: Int? = none
  for _ in 0..16 {
    key = rng.choice(["s", "s", "\r", escape, left_arrow, right_arrow]) else panic("there are keys")
    misses = counted.filter(goblin => not goblin.is_caught)
    if selected is some(at) {
      if key == "\r" { counted.retain(goblin => goblin != misses[at]) }
      if key == "\r" or key == escape { selected = none }
      if key == left_arrow { selected = (at - 1).floor_mod(misses.size) }
      if key == right_arrow { selected = (at + 1) % misses.size }
    } else if key == "\r" {
      continue  // That would turn the page.
    } else if key == "s" and not misses.is_empty() {
      selected = 0
    }

    frame = player.press(key)
    expect pointed_at(frame) == missed_words(page)
    expect frame.text().count("(struck)") == page.goblins.size - counted.size
    expect frame.text().contains("of {counted.size} goblin") == (selected is none)
    for kind in Kind.all {
      (left, outcomes) =
        (counted.filter(goblin => goblin.kind == kind), player.app.record.outcomes(kind))
      expect outcomes.size == left.size
      expect outcomes.count(outcome => outcome is :caught) == left.count(goblin => goblin.is_caught)
    }
  }
}
