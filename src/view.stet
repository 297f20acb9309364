// What the screen shows, and what each key does.
import extra/term_ui as ui
import extra/tui { Style }
import ./app { App }
import ./page { Page }
import ./sheet { Mark }

const caught_style = Style { color: :green, underline: true }
const missed_style = Style { color: :red, bold: true, reverse: true }

// This runs again after every key, so the state may only change inside a handler.
pub fn show(edit app: App) {
  match app.round.stage {
    :reading => reading(edit app)
    :finished => review(edit app)
  }

  if ui.is_pressed(:char('q'), mods: :ctrl, help: "quit") { ui.quit() }
  ui.key_help()
}

fn reading(edit app: App) {
  heading(app)
  sheet.show(app.round.page.text(), [], takes_focus: false)
  ui.separator()
  if ui.is_pressed(:char('d'), mods: :ctrl, help: "done with this page") { app.round.finish() }
}

fn review(edit app: App) {
  heading(app)
  page = app.round.page
  sheet.show(page.text(), review_marks(page), takes_focus: true)
  ui.separator()
  ui.text(score(page), style: Style { bold: true })
  if ui.is_pressed(:enter, help: "next page") {
    app.turn_page()
    sheet.scroll_to(0)
  }
}

fn heading(app: App) {
  ui.row(gap: 2, () => {
    ui.label("Goblins in the Proofs", style: Style { color: :green, bold: true })
    ui.label("page {app.page_index + 1} of {app.page_count()}", style: Style { dim: true })
  })

  ui.separator()
}

fn review_marks(page: Page) -> List<Mark> {
  var marks = List<Mark>()
  for index, span in page.shown_spans() {
    goblin = page.goblins[index]
    right = goblin.span.in_text(page.clean).trim()
    marks.push(
      if goblin.is_caught {
        Mark { span, style: caught_style }
      } else {
        Mark { span, style: missed_style, note: "{goblin.kind.label}: read “{right}”" }
      }
    )
  }

  marks
}

fn score(page: Page) -> Text {
  if page.goblins.is_empty() { return "This page had nowhere for a goblin to hide." }

  caught = page.goblins.count(goblin => goblin.is_caught)
  "You caught {caught} of {page.goblins.size.with_noun("goblin", "goblins")}."
}
