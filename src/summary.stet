// How a whole log compares with a model.

import ./steps { Step }

// How many traces fit, are unfinished and deviate, and where those that don't fit went wrong.
// Findings with more traces come first, and ties go by their first position.
pub data Summary<Label: Owned> {
  fitting: Int,
  unfinished: Int,
  deviating: Int,
  findings: List<Finding<Label>>,
}

// The traces that first went wrong at one step, by their positions in the log, in order. The step
// is from the last activity that was allowed, and to the wrong one, or to the end if they're
// unfinished.
pub data Finding<Label: Owned> { step: Step<Label>, positions: List<Int> }

// Sums up a log, given each trace's first wrong step, or none if it fits.
pub fn summary_of<Label: Key + Copy + Owned>(wrong_steps: [Step<Label>?]) -> Summary<Label> {
  Summary {
    fitting: wrong_steps.count(wrong => wrong is none),
    unfinished: wrong_steps.count(wrong => wrong is some(step) and step.to is none),
    deviating: wrong_steps.count(wrong => wrong is some(step) and step.to is not none),
    findings: findings_of(wrong_steps),
  }
}

fn findings_of<Label: Key + Copy + Owned>(wrong_steps: [Step<Label>?]) -> List<Finding<Label>> {
  var places = Map<Step<Label>, List<Int>>()
  for position, wrong in wrong_steps {
    if wrong is some(step) { places.get_or_insert(step, []).push(position) }
  }

  var findings = places.map((step, positions) => Finding { step, positions })
  findings.sort_by(finding => (-finding.positions.size, finding.positions[0]))
  findings
}

// Prints the counts on one line, and then a line for each finding.
pub Summary<Label: Owned + Shown> is Shown {
  fn text(self) -> Text {
    var lines = "{@fitting} fitting, {@unfinished} unfinished, {@deviating} deviating"
    for finding in @findings { lines.add("\n{finding}") }
    lines
  }
}

// Prints as in `2 traces went from triage to the end, at positions 2, 7`.
pub Finding<Label: Owned + Shown> is Shown {
  fn text(self) -> Text {
    traces = @positions.size.with_noun("trace", "traces")
    noun = if @positions.size == 1 { "position" } else { "positions" }
    "{traces} went {@step}, at {noun} {@positions.map(position => "{position}").join(", ")}"
  }
}
