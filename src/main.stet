// goblins [FILE] [--page N]
//
// A proofreading trainer, which plants fresh errors in each page of a clean text.
import cli
import io
import screen_io { ScreenIo }
import terminal
import extra/term_ui as ui
import ./app { App }
import ./typeset
import ./view

// Plants errors in clean prose, for you to find.
data Options {
  file: cli.File?,       // plain text in UTF-8, or else a short story that's built in
  page: PageNumber = 1,  // the page to start at
}

Options is cli.Cli { file as "FILE", page as "--page N" }

type PageNumber = Int where it >= 1
type Failure { message: LogLine }

const sample: Str = embed "sample.txt"

// How long the program has to finish after a signal such as SIGTERM.
const time_to_stop = 5s

// Takes over the terminal, runs the view until it ends, and then puts the terminal back.
fn run_on_screen(edit app: App) -> ui.Ending {
  (ending, received) = terminal.full_screen(time_to_stop, screen => with ScreenIo = screen.io() {
    ui.run(edit app, (edit draft, edit provider) => with ui.View = edit provider {
      view.show(edit draft)
    })
  })

  // If a signal stopped the program, it exits by that signal once main has returned.
  if received is some(signal) { Signals.exit_with_signal(signal) }
  ending
}

fn load_pages(file: cli.File?) -> List<Text> {
  source = file else return typeset.pages(sample)
  prose = io.read_text(source.path()) catch e {
    fail Failure { message: "can't read the text: {e}" }
  }

  pages = typeset.pages(prose)
  if pages.is_empty() { fail Failure { message: "there's no text in {source}" } }
  pages
}

fn run(options: Options) -> ui.Ending {
  pages = load_pages(options.file)
  if options.page > pages.size {
    fail Failure { message: "there's no page {options.page}: the last is page {pages.size}" }
  }

  var app = App.new(pages, options.page - 1, seed: Random.below(Int.max_value()))
  run_on_screen(edit app) catch e { fail Failure { message: "can't use the terminal: {e}" } }
}

fn main() -> u8 {
  options = cli.read<Options>("goblins") catch e { return cli.report(e) }
  ending = run(options) catch failure { return io.report(1, "goblins: {failure.message}") }
  match ending {
    :quit => 0
    :interrupted => 130  // as a shell reports Ctrl-C
  }
}
