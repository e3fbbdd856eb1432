// Scores depend on neither the order of a log nor the names of its activities.

part of habits

pub proof fn scores_ignore_order<Label: Key + Owned>(
  log: [List<Label>],
  other: [List<Label>],
  trace: [Label],
) {
  require is_permutation(log, other)
  claim score_in(log, trace) == score_in(other, trace)
}

pub spec fn new_name<Label: Key + Owned>(names: Map<Label, Label>, label: Label) -> Label {
  names.get(label) else label
}

// Whether `other` is the log with each activity's name replaced by the one that `names` gives.
pub spec fn is_renamed<Label: Key + Owned>(
  log: [List<Label>],
  other: [List<Label>],
  names: Map<Label, Label>,
) -> Bool {
  other.size == log.size and every position, trace in log {
    other[position] == trace.map(label => new_name(names, label))
  }
}

spec fn renamed<Label: Key + Owned>(habit: Habit<Label>, names: Map<Label, Label>) -> Habit<Label> {
  match habit {
    :step(step) => :step(Step {
      from: step.from.map(label => new_name(names, label)),
      to: step.to.map(label => new_name(names, label)),
    })
    :absent(activity) => :absent(new_name(names, activity))
    :once(activity) => :once(new_name(names, activity))
    :repeated(activity) => :repeated(new_name(names, activity))
  }
}

proof fn habit_is_renamed<Label: Key + Owned>(
  trace: [Label],
  other: [Label],
  habit: Habit<Label>,
  names: Map<Label, Label>,
) {
  require other == trace.map(label => new_name(names, label))
  require every a: Label {
    every b: Label { (new_name(names, a) == new_name(names, b)) == (a == b) }
  }

  claim has_habit(other, renamed(habit, names)) == has_habit(trace, habit)
}

// The new names can't raise a score. Naming them back shows that they can't lower one either.
pub proof fn renaming_raises_no_score<Label: Key + Owned>(
  log: [List<Label>],
  other: [List<Label>],
  names: Map<Label, Label>,
  position: Int,
) {
  require is_renamed(log, other, names), 0 <= position < log.size
  require every a: Label {
    every b: Label { (new_name(names, a) == new_name(names, b)) == (a == b) }
  }

  claim score_in(other, other[position]) <= score_in(log, log[position])

  prove every habit: Habit<Label> {
    if has_habit(log[position], habit) { score_in(other, other[position]) <= count_in(log, habit) }
  } by {
    prove every at, trace in log {
      has_habit(other[at], renamed(habit, names)) == has_habit(trace, habit)
    } by {
      habit_is_renamed(trace, other[at], habit, names)
    }

    prove count_in(other, renamed(habit, names)) == count_in(log, habit)
  }
}
