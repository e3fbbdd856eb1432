// A step from one activity directly to the next. The beginning and the end count as neighbors.

import ./quoting { printed }

// `from` is none for the beginning, and `to` is none for the end.
pub data Step<Label: Owned> { from: Label?, to: Label? }

// The step that leads to a position, which may be the one just past the trace's last event.
pub fn step_to<Label: Copy + Owned>(trace: [Label], at: Int) -> Step<Label> {
  require 0 <= at <= trace.size

  Step { from: trace.get(at - 1), to: trace.get(at) }
}

// Prints as in `from triage to the end`.
pub Step<Label: Owned + Shown> is Shown {
  fn text(self) -> Text {
    origin = if @from is some(label) { printed(label) } else { "the beginning" }
    target = if @to is some(label) { printed(label) } else { "the end" }
    "from {origin} to {target}"
  }
}
