// Types into the built program, PROGRAM, on a terminal of its own, and checks what it draws.
import exec
import io
import net
import tasks
import extra/tui

// The only error that this sentence has room for is a missing "a".
const sentence = "Get a cat.\n\n"

// Plays the program's output on `screen`, which is a terminal emulator, until that shows `text`.
fn wait_for(terminal: net.Conn, edit screen: tui.Pane, text: Str) {
  while not screen.frame(0).text().contains(text) {
    output = tasks.limit_waits(30s, () => terminal.next()) catch _ { none }
    _ = screen.push(output else panic("it didn't show {text}, but {screen.frame(0).text()}"))
  }
}

// Types each group of keys, waits for the text beside it, and then quits.
fn play(prose: Str, steps: [(Str, Str)]) {
  io.save("book.txt", prose)
  program = Env.get("PROGRAM") else panic("PROGRAM isn't set")
  options = exec.Start {
    input: :terminal,
    output: :terminal,
    rows: 24,
    columns: 80,
    input_permit: exec.any_input(),
  }

  command = exec.any_program(program, ["book.txt", "--record", "record.json"])
  :started(child) = exec.start(command, options) else panic("it didn't start")
  terminal = Exec.stream(child, :input) else panic("it has no terminal")
  var screen = tui.Pane.new(80, 24, 0)
  for (keys, expected) in steps {
    terminal.add(keys.bytes)
    wait_for(terminal, edit screen, expected)
  }

  terminal.add("\x11".bytes)

  // Read to the end, since it can't end while the terminal's buffer is full.
  while tasks.limit_waits(10s, () => terminal.next()) is not none {}
  if not exec.wait_for_end(child) is :exited(0) { panic("it didn't end cleanly") }
}

fn main() {
  play(sentence, [("", "Get cat."), ("\x04", "missing word: read “Get a cat”")])

  // The second sitting remembers the miss in the first.
  play(sentence, [("", "Get cat."), ("get a cat\r", "Caught"), ("\x04r", "✗ ✓")])

  // The third strikes its own miss, which leaves the record as it was.
  play(sentence, [
    ("", "Get cat."),
    ("get\x04", "Another Ctrl-D"),
    ("\x04s", "1 of 1, on line 1"),
    ("\r", "(struck)"),
  ])
  play(sentence, [("", "Get cat."), ("get a cat\r\x04r", "· ✗ ✓ ✓")])

  // One neighbor is enough, even if the typed words are on the page already.
  play("Get a cat! A cat is fun.", [("", "Get cat!"), ("a cat\r", "Caught")])

  // The only error here is a missing capital, which has to be typed.
  play("We go.", [
    ("", "we go."),
    ("we go\r", "already reads"),
    ("\x15We\r", "Caught: missing capital"),
  ])

  // It's the only one here too, and three dots do for the ellipsis.
  play("We go… on.", [("", "we go… on."), ("We go... on\r", "Caught: missing capital")])

  // The hyphen keeps its line's end, and the words beside it have no error.
  play("Get a cat, pas-\r\nsengers.", [
    ("", "Get cat, pas-"),
    ("", "2 sengers."),
    ("get a cat\r\x04", "1 of 1 goblin"),
  ])

  // Each "a" could be missing or misspelled, anywhere on the page. Trying every way would never
  // end.
  play("An ".repeat(300), [
    ("", "page 1 of"),
    ("a an an an an ".repeat(40) + "\r", "Nothing on the page"),
  ])

  // Here there are thousands of ways, and each adds three marks to every word.
  marked = `"An." "A." "A." "A." "A." `.repeat(6) + `"A." `.repeat(220)
  play("a ".repeat(495), [
    ("", "page 1 of"),
    ("\x1b[200~{marked}\x1b[201~\r", "Stet."),
    ("\x04", `stet: you typed “"An." "A."`),
  ])

  // A catch moves hundreds of false alarms, and then each has a note under the same line.
  play("Get a cat! It is fun.", [
    ("", "Get cat!"),
    ("is fan\r".repeat(300) + "get a cat\r", "Caught"),
    ("\x04", "with 300 false alarms"),
    ("", "\n                     ...... stet: you typed “is fan”"),
  ])

  // This is three times as long as War and Peace, and a whole chapter is pasted as a correction.
  line = "It was the best of times to be a goblin in the proofs of a long book. "
  pasted = "\x1b[200~{line.repeat(500)}\x1b[201~\r"
  play(line.repeat(150_000), [
    ("", "page 1 of"),
    (pasted, "Nothing on the page"),
    ("\x04", "Another Ctrl-D"),
    ("\x04s\r", "1 struck"),
    ("\r", "page 2 of"),
  ])

  // This is just as long without one plain space, so it's all one run to be broken between its
  // words.
  for joiner in ["\u{a0}", "-"] {
    play(line.replace(" ", joiner).repeat(150_000), [("", "page 1 of"), ("\x04\r", "page 2 of")])
  }
}
