// goblins [FILE] [--page N] [--record FILE]
//
// A proofreading trainer, which plants fresh errors in each page of a clean text.
import cli
import io
import screen_io { ScreenIo }
import terminal
import extra/term_ui as ui
import ./app { App }
import ./kind { Kind }
import ./record { Record }
import ./record_file
import ./typeset
import ./view

// Plants errors in clean prose, for you to find.
data Options {
  file: cli.File?,       // plain text in UTF-8, or else a short story that's built in
  page: PageNumber = 1,  // the page to start at
  record: cli.File?,     // remember what slips past you in this file, from one sitting to the next
}

Options is cli.Cli {
  file as "FILE", page as "--page N", record as "--record FILE"
}

type PageNumber = Int where it >= 1
type Failure { message: LogLine }

const sample: Str = embed "sample.txt"

// How long the program has to finish after a signal such as SIGTERM.
const time_to_stop = 5s

type Sitting {
  app: App,
  // Whether the page that was finished last is in the record file.
  is_page_saved: Bool = false,
  unsaved_pages: Size = 0,
  unsaved_strikes: Size = 0,
}

// Handles one event. If that finishes a page or strikes a miss, it's saved at once. A failure
// doesn't stop the reading, and isn't retried, since a save that fails late may still have been
// made.
fn show_and_save(edit sitting: Sitting, record_path: Path?) {
  // The file loses at most one miss, and none for a page that isn't in it.
  claim record_file.strike.calls.size <= 1
  claim if not sitting.is_page_saved { record_file.strike never called }

  was_finished = sitting.app.round.stage is :finished
  earlier_strikes = sitting.app.round.struck.size
  view.show(edit sitting.app)

  path = record_path else return
  if sitting.app.round.stage is :finished and not was_finished { sitting.save_page(path) }
  if sitting.app.round.struck.get(earlier_strikes) is some(index) {
    sitting.save_strike(path, sitting.app.round.page.goblins[index].kind)
  }
}

fn Sitting.save_page(edit self, path: Path) {
  @is_page_saved = true
  as_cleanup(() => { _ = record_file.add(path, @app.round.outcomes()) }) catch e {
    @app.save_warning = "This page wasn't saved in your record: {e}"
    @is_page_saved = false
    @unsaved_pages += 1
  }
}

fn Sitting.save_strike(edit self, path: Path, kind: Kind) {
  // Without this page's misses in the file, a strike would take out one of another page's.
  if not @is_page_saved { return }

  as_cleanup(() => record_file.strike(path, kind)) catch e {
    @app.save_warning = "A strike wasn't saved in your record: {e}"
    @unsaved_strikes += 1
  }
}

// Takes over the terminal, runs the view until it ends, and then puts the terminal back.
fn run_on_screen(edit sitting: Sitting, record_path: Path?) -> ui.Ending {
  (ending, received) = terminal.full_screen(time_to_stop, screen => with ScreenIo = screen.io() {
    ui.run(edit sitting, (edit draft, edit provider) => with ui.View = edit provider {
      show_and_save(edit draft, record_path)
    })
  })

  // If a signal stopped the program, it exits by that signal once main has returned.
  if received is some(signal) { Signals.exit_with_signal(signal) }
  ending
}

fn load_pages(file: cli.File?) -> List<Text> {
  source = file else return typeset.pages(sample)
  prose = io.read_text(source.path()) catch e {
    fail Failure { message: "can't read the text: {e}" }
  }

  pages = typeset.pages(prose)
  if pages.is_empty() { fail Failure { message: "there's no text in {source}" } }
  pages
}

// This creates the file if it's missing, so that a bad path is refused before the reading begins.
fn load_record(record_path: Path?) -> Record {
  path = record_path else return Record.new()
  record_file.add(path, []) catch e { fail Failure { message: "can't use the record: {e}" } }
}

fn run(options: Options) -> ui.Ending {
  pages = load_pages(options.file)
  if options.page > pages.size {
    fail Failure { message: "there's no page {options.page}: the last is page {pages.size}" }
  }

  record_path = options.record?.path()
  seed = Random.below(Int.max_value())
  var sitting = Sitting { app: App.new(pages, options.page - 1, seed, load_record(record_path)) }
  ending = run_on_screen(edit sitting, record_path) catch e {
    fail Failure { message: "can't use the terminal: {e}" }
  }

  (lost_pages, lost_strikes) = (sitting.unsaved_pages, sitting.unsaved_strikes)
  if lost_pages > 0 {
    also: LogLine = if lost_strikes > 0 { ", and strikes: {lost_strikes}" } else { "" }
    fail Failure { message: "pages that weren't saved in your record: {lost_pages}{also}" }
  }

  if lost_strikes > 0 {
    fail Failure { message: "strikes that weren't saved in your record: {lost_strikes}" }
  }

  ending
}

fn main() -> u8 {
  options = cli.read<Options>("goblins") catch e { return cli.report(e) }
  ending = run(options) catch failure { return io.report(1, "goblins: {failure.message}") }
  match ending {
    :quit => 0
    :interrupted => 130  // as a shell reports Ctrl-C
  }
}
