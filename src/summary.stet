// How a whole log compares with a model.

import ./steps { Step }

// How many traces fit, are unfinished and deviate, and where those that don't fit went wrong.
// Findings with more traces come first, and ties go by their first position.
pub data Summary<Label: Owned> {
  fitting: Int,
  unfinished: Int,
  deviating: Int,
  findings: List<Finding<Label>>,
}

// The traces that first went wrong at one step, by their positions in the log, in order. The step
// is from the last activity that was allowed, and to the wrong one, or to the end if they're
// unfinished.
pub data Finding<Label: Owned> { step: Step<Label>, positions: List<Int> }

// Whether the positions are just those of the traces that went wrong at the step, in order, and
// there are some.
spec fn lists_all<Label: Key + Owned>(
  positions: [Int],
  step: Step<Label>,
  wrong_steps: [Step<Label>?],
) -> Bool {
  positions.size > 0
    and positions.strictly_sorted((a, b) => a < b)
    and (every position in positions {
      0 <= position < wrong_steps.size and wrong_steps[position] == step
    })
    and every position, wrong in wrong_steps {
      if wrong == step { positions.has(position) }
    }
}

// Whether `a` has more traces than `b`, or as many and an earlier first one.
pub spec fn comes_before<Label: Key + Owned>(a: Finding<Label>, b: Finding<Label>) -> Bool {
  a.positions.size > b.positions.size
    or (a.positions.size == b.positions.size
      and a.positions.size > 0
      and a.positions[0] < b.positions[0])
}

// Sums up a log, given each trace's first wrong step, or none if it fits.
pub fn summary_of<Label: Key + Copy + Owned>(wrong_steps: [Step<Label>?]) -> Summary<Label> {
  claim result.fitting + result.unfinished + result.deviating == wrong_steps.size

  Summary {
    fitting: wrong_steps.count(wrong => wrong is none),
    unfinished: wrong_steps.count(wrong => wrong is some(step) and step.to is none),
    deviating: wrong_steps.count(wrong => wrong is some(step) and step.to is not none),
    findings: findings_of(wrong_steps),
  }
}

fn findings_of<Label: Key + Copy + Owned>(wrong_steps: [Step<Label>?]) -> List<Finding<Label>> {
  claim every finding in result { lists_all(finding.positions, finding.step, wrong_steps) }

  // Each step that went wrong has one finding.
  claim result.all_distinct(finding => finding.step)
  claim every wrong in wrong_steps {
    if wrong is some(step) {
      any finding in result { finding.step == step }
    }
  }

  claim every later in 0..result.size {
    every earlier in 0..later { not comes_before(result[later], result[earlier]) }
  }

  var places = Map<Step<Label>, List<Int>>()
  for position, wrong in wrong_steps {
    invariant every step, positions in places {
      lists_all(positions, step, wrong_steps[..position])
    }

    invariant every done in wrong_steps[..position] {
      if done is some(step) { places.has(step) }
    }

    if wrong is some(step) { places.get_or_insert(step, []).push(position) }
  }

  var findings = places.map((step, positions) => Finding { step, positions })
  findings.sort_by(finding => (-finding.positions.size, finding.positions[0]))
  findings
}

// Prints the counts on one line, and then a line for each finding.
pub Summary<Label: Owned + Shown> is Shown {
  fn text(self) -> Text {
    var lines = "{@fitting} fitting, {@unfinished} unfinished, {@deviating} deviating"
    for finding in @findings { lines.add("\n{finding}") }
    lines
  }
}

// Prints as in `2 traces went from triage to the end, at positions 2, 7`.
pub Finding<Label: Owned + Shown> is Shown {
  fn text(self) -> Text {
    traces = @positions.size.with_noun("trace", "traces")
    noun = if @positions.size == 1 { "position" } else { "positions" }
    "{traces} went {@step}, at {noun} {@positions.map(position => "{position}").join(", ")}"
  }
}
