// What a trace is judged by, when nearly every trace as a whole is unique.

import ./steps { Step, step_to }
import ./tree { spelled }

// A step that a trace takes, or that it has an activity never, once or more than once.
pub type Habit<Label: Owned> = step(Step<Label>) | absent(Label) | once(Label) | repeated(Label)

// A trace's habits, except for its absent activities, which could be thousands.
pub fn shown_by<Label: Key + Copy + Owned>(trace: [Label]) -> Set<Habit<Label>> {
  var habits = Set<Habit<Label>>(), times = Map<Label, Int>()
  for at in 0..=trace.size { habits.add(:step(step_to(trace, at))) }
  for activity in trace { times.increment(activity) }
  for activity, count in times {
    habits.add(if count == 1 { :once(activity) } else { :repeated(activity) })
  }

  habits
}

pub Habit<Label: Owned + Shown> is Shown {
  fn text(self) -> Text {
    match self {
      :step(step) => "the step {step}"
      :absent(label) => "never {spelled("{label}")}"
      :once(label) => "{spelled("{label}")} once"
      :repeated(label) => "{spelled("{label}")} more than once"
    }
  }
}
