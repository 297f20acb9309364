// These tests run the real main on a fake terminal. Time is simulated, so waiting takes no time.
import sockets { FakeSignals }
import system { FakeDisk, FakeEnv, FakeLog, FakeStdin, FakeStdout }
import unix { FakeTerminal }

with Env = FakeEnv.new(),
  Fs, Disk = FakeDisk.new(),
  Log = FakeLog.new(),
  Signals = FakeSignals.new(),
  Stdin = FakeStdin { input: [], stays_open: true },
  Stdout, Console = FakeStdout.new(),
  Terminal = FakeTerminal.new()

const quit = "\x11"

fn has_logged(message: Str) -> Bool { Log.lines.any(line => line.contains(message)) }

test "with no file it shows the story, and the terminal is put back at the end" {
  run_as_written()  // If the key were lost, the program would rightly keep running.
  Stdin.after(1s, quit)
  expect main() == 0 and Terminal.mode is :normal
  expect Stdout.out.contains("Skerry")
}

test "it starts at the page that's asked for, and leaves the file alone" {
  run_as_written()
  prose = "Yes.\n\n".repeat(13) + "No.\n\n".repeat(13)
  Fs.files["book.txt"] = copy prose.bytes
  Env.arguments = ["book.txt", "--page", "2"]
  Stdin.after(1s, quit)
  expect main() == 0 and Stdout.out.contains("page 2 of 2")
  expect Fs.files["book.txt"] == prose
}

test "it says why a text can't be used" {
  run_as_written()
  Fs.files["blank.txt"] = [' ', '\n']
  Fs.files["latin1.txt"] = ['c', 'a', 'f', 0xe9]
  Fs.files["short.txt"] = copy "Yes.".bytes
  (arguments, message) = each(
    ("missing.txt", "no such file"),
    ("blank.txt", "there's no text"),
    ("latin1.txt", "UTF-8"),
    ("short.txt --page 2", "there's no page 2: the last is page 1"),
  )
  for argument in arguments.words() { Env.arguments.push(argument) }
  expect main() == 1 and has_logged(message)
}

test "Ctrl-C isn't a success" {
  run_as_written()
  Stdin.after(1s, "\x03")
  expect main() == 130
}

test "the terminal is put back after SIGTERM" {
  run_as_written()  // If the signal were lost, the program would rightly keep running.
  Signals.after(1s, :term)
  _ = main()
  expect Terminal.mode is :normal and Signals.exit_signal == :term
}

test "it says so if there's no terminal" {
  Terminal.attached = false
  expect main() == 1 and has_logged("can't use the terminal")
}
