// These tests run the real main on a fake terminal. Time is simulated, so waiting takes no time.
import sockets { FakeSignals }
import system { FakeDisk, FakeEnv, FakeLog, FakeStdin, FakeStdout }
import tasks
import unix { FakeTerminal }
import extra/tui

with Env = FakeEnv.new(),
  Fs, Disk = FakeDisk.new(),
  Log = FakeLog.new(),
  Signals = FakeSignals.new(),
  Stdin = FakeStdin { input: [], stays_open: true },
  Stdout, Console = FakeStdout.new(),
  Terminal = FakeTerminal.new()

const quit = "\x11"
const done = "\x04"
const end_of_frame = "\x1b[?2026l"

fn has_logged(message: Str) -> Bool { Log.lines.any(line => line.contains(message)) }

// Plays the output on a terminal emulator, and returns what that shows after each frame.
fn screens() -> List<Text> {
  var screen = tui.Pane.new(80, 24, 0), shown = List<Text>()
  for frame in Stdout.out.utf8_lossy().split_text(end_of_frame) {
    _ = screen.push(frame + end_of_frame)
    shown.push(screen.frame(0).text())
  }

  shown
}

fn has_shown(text: Str) -> Bool { screens().any(screen => screen.contains(text)) }

test "with no file it shows the story, and the terminal is put back at the end" {
  run_as_written()  // If the key were lost, the program would rightly keep running.
  Stdin.after(1s, quit)
  expect main() == 0 and Terminal.mode is :normal
  expect has_shown("Skerry")
}

test "it starts at the page that's asked for, and leaves the file alone" {
  run_as_written()
  prose = "Yes.\n\n".repeat(13) + "No.\n\n".repeat(13)
  Fs.files["book.txt"] = copy prose.bytes
  Env.arguments = ["book.txt", "--page", "2"]
  Stdin.after(1s, quit)
  expect main() == 0 and has_shown("page 2 of 2")
  expect Fs.files["book.txt"] == prose
}

test "it says why a text can't be used" {
  run_as_written()
  Fs.files["blank.txt"] = [' ', '\n']
  Fs.files["latin1.txt"] = ['c', 'a', 'f', 0xe9]
  Fs.files["short.txt"] = copy "Yes.".bytes
  (arguments, message) = each(
    ("missing.txt", "no such file"),
    ("blank.txt", "there's no text"),
    ("latin1.txt", "UTF-8"),
    ("short.txt --page 2", "there's no page 2: the last is page 1"),
  )
  for argument in arguments.words() { Env.arguments.push(argument) }
  expect main() == 1 and has_logged(message)
}

test "a wrong option exits with 2" {
  run_as_written()
  for argument in each("--page 0", "--pages 1", "--record").words() { Env.arguments.push(argument) }
  expect main() == 2
}

test "Ctrl-C isn't a success" {
  run_as_written()
  Stdin.after(1s, "\x03")
  expect main() == 130
}

test "the terminal is put back after SIGTERM" {
  run_as_written()  // If the signal were lost, the program would rightly keep running.
  Signals.after(1s, :term)
  _ = main()
  expect Terminal.mode is :normal and Signals.exit_signal == :term
}

test "it says so if there's no terminal" {
  Terminal.attached = false
  expect main() == 1 and has_logged("can't use the terminal")
}

// The only error that this text has room for is a missing "a".
fn use_one_error_text() {
  Fs.files["book.txt"] = copy "Get a cat.".bytes
  Env.arguments = ["book.txt", "--record", "record.json"]
}

test "the record carries over to the next sitting, and an unfinished page isn't in it" {
  run_as_written()
  use_one_error_text()
  Stdin.after(1s, "{done}or\r{quit}")
  expect main() == 0
  expect Fs.files["record.json"] == `{"recent":[["missing_word",["missed"]]]}`

  Stdin.after(1s, "get a cat\r{done}")
  Stdin.after(2s, quit)
  expect main() == 0 and has_shown("Expect more missing words.")
  expect Fs.files["record.json"] == `{"recent":[["missing_word",["missed","caught"]]]}`
}

test "without a record file it writes nothing, and still learns" {
  run_as_written()
  use_one_error_text()
  Env.arguments = ["book.txt"]
  Stdin.after(1s, "{done}\rget a cat\r{done}r")
  Stdin.after(2s, quit)
  expect main() == 0 and has_shown("✗ ✓")
  expect Fs.files.size == 1 and Fs.files["book.txt"] == "Get a cat."
}

test "the example in README.md runs as it's shown" {
  run_as_written()
  Fs.files["cat.txt"] = copy "Get a cat.\n".bytes
  Env.arguments = ["cat.txt"]
  Stdin.after(1s, "get cot\r{done}")
  Stdin.after(2s, "\rget a cat\r")
  Stdin.after(3s, quit)
  expect main() == 0 and has_shown("Caught: missing word.")
  expect has_shown(
    [
      "  1    Get cat.",
      "       ^^^^^^^ missing word: read “Get a cat”",
      "       ....... stet: you typed “get cot”",
    ].join("\n")
  )
}

test "a page that's held open for unsent words isn't saved, even if Ctrl-L came between" {
  run_as_written()
  use_one_error_text()
  Stdin.after(1s, "get a cat{done}\x0c{done}")
  Stdin.after(2s, quit)
  expect main() == 0 and has_shown("Enter sends your words.")
  expect Fs.files["record.json"] == `{"recent":[]}`
}

test "two sittings that save at the same time both count" {
  _ = tasks.map(Kind.all, kind => record_file.add("record.json", [(kind, :missed)]))
  expect record_file.add("record.json", []).overlooked() == Kind.all
}

test "a file that isn't a record is refused and left alone" {
  run_as_written()
  use_one_error_text()
  contents = each(
    "Get a cat.",
    `{"name":"something else"}`,
    `{"recent":[["missing_word",["missed","missed","missed","missed","missed","missed","missed"]]]}`,
  )
  Fs.files["record.json"] = copy contents.bytes
  expect main() == 1 and has_logged("can't use the record") and Fs.files["record.json"] == contents
}

test "a page that can't be saved is reported, and the reading goes on" {
  run_as_written()
  use_one_error_text()
  Fs.files["record.json"] = copy `{"recent":[]}`.bytes
  Fs.free_bytes = 0
  Stdin.after(1s, done)
  Stdin.after(2s, "\r{done}")
  Stdin.after(3s, quit)
  expect main() == 1 and has_shown("wasn't saved")
  expect has_logged("pages that weren't saved in your record: 2")
  expect Fs.files["record.json"] == `{"recent":[]}`
}

const strike = "s\r"

// Runs main, while something else happens after two seconds.
fn main_while<E>(meanwhile: concurrent fn() fails E) -> u8 {
  (code, _) = tasks.all(
    () => main(),
    () => {
      _ = tasks.sleep(2s)
      meanwhile()
    },
  )

  code
}

test "a page whose misses are all struck leaves an empty record" {
  run_as_written()
  Env.arguments = ["--record", "record.json"]

  // A page has at most six errors. Once they're struck, Enter turns it, and the rest is a draft.
  Stdin.after(1s, done + strike.repeat(6))
  Stdin.after(3s, quit)
  expect main() == 0
  expect Fs.files["record.json"] == `{"recent":[]}`
}

test "a strike is saved at once, and once" {
  run_as_written()
  use_one_error_text()
  Fs.files["record.json"] = copy `{"recent":[["missing_word",["missed","caught"]]]}`.bytes
  Stdin.after(1s, "{done}{strike}soorr")
  Stdin.after(3s, "\r{quit}")
  expect main_while(() => {
    expect Fs.files["record.json"] == `{"recent":[["missing_word",["missed","caught"]]]}`
  }) == 0

  expect Fs.files["record.json"] == `{"recent":[["missing_word",["missed","caught"]]]}`
}

test "a strike keeps what another sitting has saved since the page" {
  run_as_written()
  use_one_error_text()
  Stdin.after(1s, done)
  Stdin.after(3s, strike + quit)
  expect main_while(() => {
    _ = record_file.add("record.json", [(:missing_word, :caught), (:doubled_word, :missed)])
  }) == 0

  expect Fs.files["record.json"]
    == `{"recent":[["missing_word",["caught"]],["doubled_word",["missed"]]]}`
}

test "sittings that strike and save at the same time all count" {
  _ = record_file.add("record.json", Kind.all.map(kind => (kind, record.Outcome.missed)))
  _ = tasks.map(
    Kind.all,
    kind => tasks.all(
      () => record_file.strike("record.json", kind),
      () => record_file.add("record.json", [(kind, :caught)]),
    ),
  )

  saved = record_file.add("record.json", [])
  for kind in Kind.all { expect saved.outcomes(kind) == [:caught] }
}

test "a strike that can't be saved is reported, and the file is left alone" {
  run_as_written()
  use_one_error_text()
  Stdin.after(1s, done)
  Stdin.after(3s, strike)
  Stdin.after(4s, quit)
  expect main_while(() => io.save("record.json", "hello")) == 1
  expect has_shown("A strike wasn't saved") and has_shown("1 struck")
  expect has_logged("strikes that weren't saved in your record: 1")
  expect Fs.files["record.json"] == "hello"
}

test "a warning lasts until the page is turned, and both kinds of loss are counted at the end" {
  run_as_written()
  use_one_error_text()
  Stdin.after(1s, done)
  Stdin.after(3s, strike)
  Stdin.after(4s, "\r")
  Stdin.after(5s, done)
  Stdin.after(6s, quit)
  expect main_while(() => io.save("record.json", "hello")) == 1
  expect has_logged("goblins: pages that weren't saved in your record: 1, and strikes: 1")
  expect Fs.files["record.json"] == "hello"

  shown = screens()
  struck = shown.find_last_where(screen => screen.contains("A strike wasn't saved in your record"))
    else panic("the strike has a warning")
  expect shown[struck + 1].contains("Read:") and not shown[struck + 1].contains("wasn't saved")
  expect shown[struck + 2].contains("This page wasn't saved in your record")
}

test "a strike that failed doesn't stop the next one from being saved" {
  run_as_written()
  Env.arguments = ["--record", "record.json"]
  Stdin.after(1s, done)
  Stdin.after(3s, strike)
  Stdin.after(5s, strike + quit)
  expect main_while(() => {
    saved = io.read("record.json")
    io.save("record.json", "hello")
    _ = tasks.sleep(2s)
    io.save("record.json", saved.utf8_lossy())
    Fs.files["before.json"] = saved
  }) == 1

  expect misses_in("record.json") == misses_in("before.json") - 1
}

fn misses_in(name: Str) -> Int { Fs.files[name].utf8_lossy().count("missed") }

test "a strike on a page that wasn't saved leaves the file alone" {
  run_as_written()
  use_one_error_text()
  Stdin.after(1s, "{done}\r")
  Stdin.after(3s, done)
  Stdin.after(5s, strike + quit)
  expect main_while(() => {
    room = replace(edit Fs.free_bytes, 0)
    _ = tasks.sleep(2s)
    Fs.free_bytes = room
  }) == 1

  expect has_logged("pages that weren't saved in your record: 1") and not has_logged("strikes")
  expect Fs.files["record.json"] == `{"recent":[["missing_word",["missed"]]]}`
}

test "a record from before the missing marks opens with its outcomes, and three empty rows" {
  run_as_written()
  old_record = `{"recent":[["doubled_word",["caught"]],["missing_word",["missed","caught"]],`
    + `["lookalike_word",["missed"]],["lookalike_letter",["caught","caught"]],`
    + `["transposed_letters",["caught","missed"]],["respelled_name",["missed","missed"]]]}`
  Fs.files["record.json"] = copy old_record.bytes
  Fs.files["book.txt"] = copy "* * *".bytes
  Env.arguments = ["book.txt", "--record", "record.json"]
  Stdin.after(1s, "{done}r")
  Stdin.after(2s, quit)
  expect main() == 0 and Fs.files["record.json"] == old_record
  for row in [
    "doubled words             · · · · · ✓",
    "missing words             · · · · ✗ ✓  1 missed",
    "lookalike words           · · · · · ✗  1 missed",
    "lookalike letters         · · · · ✓ ✓",
    "transposed letters        · · · · ✓ ✗  1 missed",
    "names spelled two ways    · · · · ✗ ✗  2 missed",
    "missing full stops        · · · · · ·",
    "missing capitals          · · · · · ·",
    "missing quotation marks   · · · · · ·",
  ] {
    expect has_shown(row)
  }
}

// The record of one kind, as it's saved.
fn saved_as(kind: Str, outcomes: Str) -> Text { `{"recent":[["` + kind + `",[` + outcomes + "]]]}" }

test "a missing mark is saved under its own kind, and a strike takes out just its latest miss" {
  run_as_written()

  // Each text has room for just one kind.
  (prose, kind) = each(
    ("ox. Ox, Ox", "missing_full_stop"),
    ("We go", "missing_capital"),
    (`"go"`, "missing_quote"),
  )
  Fs.files["book.txt"] = copy prose.bytes
  Fs.files["record.json"] = copy saved_as(kind, `"missed","caught"`).bytes
  Env.arguments = ["book.txt", "--record", "record.json"]
  Stdin.after(1s, done)
  Stdin.after(3s, strike + quit)
  expect main_while(() => {
    expect Fs.files["record.json"] == saved_as(kind, `"missed","caught","missed"`)
  }) == 0

  expect Fs.files["record.json"] == saved_as(kind, `"missed","caught"`)
}

test "the record file holds just what it would without a false alarm" {
  run_as_written()
  use_one_error_text()
  (keys, score) = each(("", "0 false alarms"), ("get cot\r", "1 false alarm"))
  Stdin.after(1s, keys + done)
  Stdin.after(2s, quit)
  expect main() == 0 and has_shown(score)
  expect Fs.files["record.json"] == `{"recent":[["missing_word",["missed"]]]}`
}
