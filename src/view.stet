// What the screen shows, and what each key does.
import extra/term_ui as ui
import extra/tui { Run, Style }
import ./app { App }

const muted = Style { dim: true }

// This runs again after every key, so the state may only change inside a handler.
pub fn show(edit app: App) {
  ui.panel(title(app), height: :fill, () => {
    lines = app.text().lines()
    ui.scroll_list("page", lines.size, takes_focus: false, index => {
      ui.styled_text([
        Run { text: "{index + 1} ".pad_start(4), style: muted },
        Run { text: lines[index] },
      ])
    })
  })

  if ui.is_pressed(:enter, help: "next page") { app.turn_page() }
  if ui.is_pressed(:char('q'), mods: :ctrl, help: "quit") { ui.quit() }
  ui.key_help()
}

fn title(app: App) -> Text {
  "Goblins in the Proofs, page {app.page_index + 1} of {app.page_count()}"
}
