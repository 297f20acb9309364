// Shows the reader what the trainer has learned about her.
import extra/term_ui as ui
import extra/tui { Run, Style }
import ./kind { Kind }
import ./record { Outcome, Record }

const label_width = 26

pub fn show(learned: Record) {
  ui.column(height: :fill, gap: 1, padding: (2, 1), () => {
    ui.text("Your last {record.memory} goblins of each kind, with the latest on the right:")
    ui.column(() => for kind in Kind.all { ui.styled_text(kind_row(learned, kind)) })
  })
}

fn kind_row(learned: Record, kind: Kind) -> List<Run> {
  outcomes = learned.outcomes(kind)
  unseen = Run { text: "· ".repeat(record.memory - outcomes.size), style: Style { dim: true } }
  misses = learned.misses(kind)
  tally = Run { text: if misses > 0 { " {misses} missed" } else { "" } }
  [Run { text: kind.plural.pad_end(label_width) }, unseen] + outcomes.map(tick) + [tally]
}

fn tick(outcome: Outcome) -> Run {
  match outcome {
    :caught => Run { text: "✓ ", style: Style { color: :green } }
    :missed => Run { text: "✗ ", style: Style { color: :red, bold: true } }
  }
}

// One line on what the coming pages will have.
pub fn forecast(learned: Record) -> Text {
  match learned.overlooked() {
    [] => "Nothing has slipped past you lately."
    [only] => "Expect more {only.plural}."
    [first, second] => "Expect more {first.plural} and {second.plural}."
    [first, second, ..] => "Expect more {first.plural} and {second.plural}, among others."
  }
}
