// Shows the reader what the trainer has learned about her.
import extra/term_ui as ui
import extra/tui { Run, Style }
import ./kind { Kind }
import ./record { Outcome, Record }

const label_width = 26

pub fn show(learned: Record) {
  ui.column(height: :fill, gap: 1, padding: (2, 1), () => {
    ui.text("Your last {record.memory} goblins of each kind, with the latest on the right:")
    ui.column(() => for kind in Kind.all { ui.styled_text(kind_row(learned, kind)) })
  })
}

fn kind_row(learned: Record, kind: Kind) -> List<Run> {
  outcomes = learned.outcomes(kind)
  unseen = Run { text: "· ".repeat(record.memory - outcomes.size), style: Style { dim: true } }
  misses = learned.misses(kind)
  tally = Run { text: if misses > 0 { " {misses} missed" } else { "" } }
  [Run { text: kind.plural.pad_end(label_width) }, unseen] + outcomes.map(tick) + [tally]
}

fn tick(outcome: Outcome) -> Run {
  match outcome {
    :caught => Run { text: "✓ ", style: Style { color: :green } }
    :missed => Run { text: "✗ ", style: Style { color: :red, bold: true } }
  }
}

// One line on what the coming pages will have. It names a kind only if that's sure to be one of the
// two that are drilled, however a tie is settled.
pub fn forecast(learned: Record) -> Text {
  overlooked = learned.overlooked()
  if overlooked.is_empty() { return "Nothing has slipped past you lately." }

  third_most = if overlooked.get(2) is some(third) { learned.misses(third) } else { 0 }
  sure = overlooked.filter(kind => learned.misses(kind) > third_most)
  if sure.is_empty() { return "Expect more of the kinds that you've missed." }

  others = if sure.size < overlooked.size { ", among others" } else { "" }
  "Expect more {sure.map(kind => kind.plural).join(" and ")}{others}."
}
