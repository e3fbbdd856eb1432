// What a trace is judged by, when nearly every trace as a whole is unique.

part proofs/habits

import ./quoting { printed }
import ./steps { Step, step_to }

// A step that a trace takes, or that it has an activity never, once or more than once.
pub type Habit<Label: Owned> = step(Step<Label>) | absent(Label) | once(Label) | repeated(Label)

// The claims about noise rest on this definition and the next two.
pub spec fn has_habit<Label: Key + Owned>(trace: [Label], habit: Habit<Label>) -> Bool {
  match habit {
    :step(step) => any at in 0..=trace.size {
      step.from == trace.get(at - 1) and step.to == trace.get(at)
    }
    :absent(activity) => trace.count_of(activity) == 0
    :once(activity) => trace.count_of(activity) == 1
    :repeated(activity) => trace.count_of(activity) > 1
  }
}

// A habit's count. Never having an activity that the whole log lacks has the highest count that
// there can be, so it makes no difference to a score.
pub spec fn count_in<Label: Key + Owned>(log: [List<Label>], habit: Habit<Label>) -> Int {
  log.count(trace => has_habit(trace, habit))
}

// The lowest count among a trace's habits.
pub spec fn score_in<Label: Key + Owned>(log: [List<Label>], trace: [Label]) -> Int {
  claim every habit: Habit<Label> {
    if has_habit(trace, habit) { result <= count_in(log, habit) }
  }

  claim any habit: Habit<Label> { has_habit(trace, habit) and result == count_in(log, habit) } by {
    prove has_habit(trace, :step(Step { from: trace.get(-1), to: trace.get(0) }))
  }

  lowest_count(log, trace, log.size)
}

// The same, or `limit` if that's lower.
spec fn lowest_count<Label: Key + Owned>(log: [List<Label>], trace: [Label], limit: Int) -> Int {
  claim every habit: Habit<Label> {
    if has_habit(trace, habit) { result <= count_in(log, habit) }
  }

  claim result <= limit
  claim result == limit
    or any habit: Habit<Label> { has_habit(trace, habit) and result == count_in(log, habit) }
  decreases limit

  if limit > 0
      and any habit: Habit<Label> { has_habit(trace, habit) and count_in(log, habit) < limit } {
    lowest_count(log, trace, limit - 1)
  } else {
    limit
  }
}

// A trace's habits, except for its absent activities, which could be thousands.
pub fn shown_by<Label: Key + Copy + Owned>(trace: [Label]) -> Set<Habit<Label>> {
  claim every habit: Habit<Label> {
    result.has(habit) == (has_habit(trace, habit) and habit is not :absent(_))
  }

  var habits = Set<Habit<Label>>()
  for at in 0..trace.size + 1 {
    invariant every habit: Habit<Label> {
      habits.has(habit)
        == (habit is :step(step) and any done in 0..at {
          step.from == trace.get(done - 1) and step.to == trace.get(done)
        })
    }

    habits.put(:step(step_to(trace, at)))
  }

  times = times_in(trace)
  for activity, count in times {
    invariant every habit: Habit<Label> {
      habits.has(habit)
        == (has_habit(trace, habit) and match habit {
          :step(_) => true
          :absent(_) => false
          :once(label) | :repeated(label) => not _rest.has(label)
        })
    }

    habits.put(having(activity, count))
  }

  habits
}

// How many times the trace has each of its activities.
pub fn times_in<Label: Key + Copy + Owned>(trace: [Label]) -> Map<Label, Int> {
  claim every _, count in result { count > 0 }
  claim every label: Label { (result.get(label) else 0) == trace.count_of(label) }

  var times = Map<Label, Int>()
  for activity in trace { times.increment(activity) }

  times
}

// The habit of a trace that has an activity `count` times, which is at least once.
pub fn having<Label: Copy + Owned>(activity: Label, count: Int) -> Habit<Label> {
  if count == 1 { :once(activity) } else { :repeated(activity) }
}

pub Habit<Label: Owned + Shown> is Shown {
  fn text(self) -> Text {
    match self {
      :step(step) => "the step {step}"
      :absent(label) => "never {printed(label)}"
      :once(label) => "{printed(label)} once"
      :repeated(label) => "{printed(label)} more than once"
    }
  }
}
