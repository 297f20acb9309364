// What the screen shows, and what each key does.
import extra/term_ui as ui
import extra/tui { Style }
import ./app { App }
import ./page { Page }
import ./round { Reply, Round }
import ./sheet { Mark }

const caught_style = Style { color: :green, underline: true }
const missed_style = Style { color: :red, bold: true, reverse: true }

// This runs again after every key, so the state may only change inside a handler.
pub fn show(edit app: App) {
  match app.round.stage {
    :reading => reading(edit app)
    :finished => review(edit app)
  }

  if ui.is_pressed(:char('q'), mods: :ctrl, help: "quit") { ui.quit() }
  ui.key_help()
}

fn reading(edit app: App) {
  heading(app)
  sheet.show(app.round.page.text(), caught_marks(app.round.page), takes_focus: false)
  ui.separator()
  if app.reply is some(reply) {
    ui.text(reply_text(reply), style: Style {
      color: if reply is :caught(_) { :green } else { :yellow },
    })
  } else {
    ui.text("When you see a mistake, type a few words as they should read.")
  }

  ui.row(gap: 1, () => {
    ui.label("Read:", style: Style { bold: true })
    if ui.text_input("correction", edit app.draft) { app.submit_draft() }
  })

  if ui.is_pressed(:escape, help: "clear") { app.draft.clear() }
  if ui.is_pressed(:char('d'), mods: :ctrl, help: "done with this page") { app.finish_page() }
}

fn reply_text(reply: Reply) -> Text {
  match reply {
    :caught(kinds) => "Caught: {kinds.map(kind => kind.label).join(", ")}."
    :false_alarm => "Stet. That isn't what the author wrote, so the page stands."
    :already_reads_so =>
      "The page already reads that way. Type it corrected, with a word each side."
    :no_such_place => "Nothing on the page is close to that. Try it with the words on each side."
    :several_places => "That could go in several places. Add a word or two."
  }
}

fn review(edit app: App) {
  heading(app)
  page = app.round.page
  sheet.show(page.text(), caught_marks(page) + missed_marks(page), takes_focus: true)
  ui.separator()
  ui.text(score(app.round), style: Style { bold: true })
  if ui.is_pressed(:enter, help: "next page") {
    app.turn_page()
    sheet.scroll_to(0)
  }
}

fn heading(app: App) {
  ui.row(gap: 2, () => {
    ui.label("Goblins in the Proofs", style: Style { color: :green, bold: true })
    ui.label("page {app.page_index + 1} of {app.page_count()}", style: Style { dim: true })
  })

  ui.separator()
}

fn caught_marks(page: Page) -> List<Mark> {
  var marks = List<Mark>()
  for index, span in page.shown_spans() {
    if page.goblins[index].is_caught { marks.push(Mark { span, style: caught_style }) }
  }

  marks
}

fn missed_marks(page: Page) -> List<Mark> {
  var marks = List<Mark>()
  for index, span in page.shown_spans() {
    goblin = page.goblins[index]
    if goblin.is_caught { continue }
    right = goblin.span.in_text(page.clean).trim()
    marks.push(Mark { span, style: missed_style, note: "{goblin.kind.label}: read “{right}”" })
  }

  marks
}

fn score(round: Round) -> Text {
  goblins = round.page.goblins
  if goblins.is_empty() { return "This page had nowhere for a goblin to hide." }

  caught = goblins.count(goblin => goblin.is_caught)
  alarms = round.false_alarms.with_noun("false alarm", "false alarms")
  "You caught {caught} of {goblins.size.with_noun("goblin", "goblins")}, with {alarms}."
}
