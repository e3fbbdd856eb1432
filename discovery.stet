// Discovers a readable model of a process from recordings of how it ran, and checks new recordings
// against that model.

pub module

import ./src/grouped { Grouped }
import ./src/habits
import ./src/mined { Mined }
import ./src/noise { NoiseLevel }
import ./src/run
import ./src/steps { step_to }
import ./src/summary
import ./src/tree
import ./src/variants { variants_of }
import ./src/withdrawal

pub type Tree<Label: Owned> = tree.Tree<Label>
pub type Run<Label: Key + Owned> = run.Run<Label>
pub type Step<Label: Owned> = steps.Step<Label>
pub type Habit<Label: Owned> = habits.Habit<Label>
pub type SetAside<Label: Owned> = noise.SetAside<Label>
pub type BadNoiseLevel = noise.BadNoiseLevel
pub type Summary<Label: Owned> = summary.Summary<Label>
pub type Finding<Label: Owned> = summary.Finding<Label>
pub type CannotWithdraw<Label: Owned> = withdrawal.CannotWithdraw<Label>

// A process tree that was discovered from traces.
pub type Model<Label: Key + Owned> { mined: Mined<Label> }

Model is Equal

// The usual process of a noisy log, and the traces that were left out of it, in the log's order.
pub data Usual<Label: Key + Owned> { model: Model<Label>, set_aside: List<SetAside<Label>> }

// How a trace compares with a model.
pub type Verdict<Label: Owned> =
  // It's a complete run.
  | fits
  // Each event is allowed, but it stops too soon. This holds one of the shortest ways to finish it.
  | unfinished(List<Label>)
  | deviates(Deviation<Label>)

// The position of the first event that the model doesn't allow, counting from 0, and the activities
// that it would have allowed there. There are none if the process was already over.
pub data Deviation<Label: Owned> { at: Size, expected: List<Label> }

pub Verdict<Label: Owned + Shown> is Shown {
  fn text(self) -> Text {
    match self {
      :fits => "fits"
      :unfinished(rest) => "is unfinished, and could end with {rest}"
      :deviates(deviation) =>
        "deviates at position {deviation.at}, which allows {deviation.expected}"
    }
  }
}

// Whether a list of activities is a complete run of the model.
pub spec fn Model.allows(self, activities: [Label]) -> Bool {
  @mined.process.allows(@mined.alphabet.numbered(activities))
}

internal spec fn Usual.has_set_aside(self, position: Int) -> Bool {
  any trace in @set_aside { trace.position == position }
}

// Discovers a model of the traces. `label_of` says which activity an event is.
pub fn discover<Event, Label: Ordered + Key + Copy + Owned>(
  traces: [List<Event>],
  label_of: fn(Event) -> Label,
) -> Model<Label> {
  // The model replays every trace that it was given.
  claim every trace in traces { result.allows(trace.map(label_of)) }

  // Its activities are just those that the traces had.
  claim every label: Label {
    result.activities().has(label) == any trace in traces { trace.map(label_of).has(label) }
  }

  claim terminates

  // Only their variants matter, so neither their order nor their repeats can affect it.
  claim identical(result.mined, Mined.of(variants_of(traces, label_of)))

  Model { mined: Mined.of(variants_of(traces, label_of)) }
}

// Sets aside the traces with the rarest habits, and discovers a model of the rest. `noise_level` is
// the most that may be set aside, as a percentage of the traces from 0 to 99.
pub fn discover_usual<Event, Label: Ordered + Key + Copy + Owned>(
  traces: [List<Event>],
  label_of: fn(Event) -> Label,
  noise_level: Int,
) -> Usual<Label> fails BadNoiseLevel {
  spec log = Grouped.of(traces, label_of).log()

  claim terminates
  claim fails == not (0 <= noise_level <= 99)
  claim if succeeds { result.set_aside.size * 100 <= noise_level * traces.size }

  // Just the traces with the lowest scores are set aside, and the model replays all the others.
  claim if succeeds {
    every position, trace in log {
      noise.is_noise(log, noise_level, trace) == result.has_set_aside(position)
        and (result.has_set_aside(position) or result.model.allows(trace))
    }
  }

  claim if succeeds {
    result.set_aside.strictly_sorted((a, b) => a.position < b.position)
      and every trace in result.set_aside { trace.is_explained(log) }
  }

  // Its activities are just those of the traces that are left.
  claim if succeeds {
    every label: Label {
      result.model.activities().has(label) == any trace in log {
        trace.has(label) and not noise.is_noise(log, noise_level, trace)
      }
    }
  }

  level = NoiseLevel.of(noise_level) else fail BadNoiseLevel { level: noise_level }
  noise.Sifted { kept, set_aside } = take noise.sift(Grouped.of(traces, label_of), level)
  Usual { model: discover(kept, label => copy label), set_aside }
}

// Returns a model of just the accepted traces that don't have the activity. Any other activity that
// only came in traces with it goes too.
pub fn Model.withdraw<Label: Key + Copy + Owned>(self, activity: Label) -> Model<Label>
    fails CannotWithdraw<Label> {
  claim terminates
  claim if succeeds {
    every trace: List<Label> {
      result.allows(trace) == (@allows(trace) and not trace.has(activity))
    }
  }

  claim if succeeds {
    not result.activities().has(activity)
      and every label in result.activities() { @activities().has(label) }
  }

  // It's only refused if the model doesn't have it, or if no trace would be left.
  claim if not @activities().has(activity) { fails :unknown(named) and named == activity }
  claim if @activities().has(activity) and fails {
    fails :required(named) and named == activity and every trace: List<Label> {
      if @allows(trace) { trace.has(activity) }
    }
  }

  if not @activities().has(activity) { fail :unknown(activity) }
  Model { mined: @mined.without(activity) else fail :required(activity) }
}

// The activities in the model's tree, in order.
pub fn Model.activities(self) -> [Label] { @mined.activities }

// The model as a tree to inspect or print. Each activity is in it once.
pub fn Model.tree<Label: Key + Copy + Owned>(self) -> Tree<Label> {
  // The tree that's shown allows just what the model does.
  claim every activities: List<Label> { result.allows(activities) == @allows(activities) }
  claim every label: Label { result.count_of(label) == Int(@activities().has(label)) }

  tree.tree_of(@mined.process, @mined.alphabet)
}

// Begins a case, to follow as its events arrive.
pub fn Model.start(self) -> Run<Label> {
  claim every activities: List<Label> { result.allows(activities) == @allows(activities) }

  run.start(@mined)
}

// Whether the trace is a complete run of the model.
pub fn Model.accepts<Label: Key + Owned, Event>(
  self,
  trace: [Event],
  label_of: fn(Event) -> Label,
) -> Bool {
  claim result == @allows(trace.map(label_of))
  claim terminates
  claim never panics except ["deep recursion", "deep values"]

  (case, taken) = @follow(trace.map(label_of))
  taken == trace.size and case.can_finish()
}

// Says whether the trace is a complete run of the model, and if it isn't, why not.
pub fn Model.check<Label: Key + Copy + Owned, Event>(
  self,
  trace: [Event],
  label_of: fn(Event) -> Label,
) -> Verdict<Label> {
  spec activities = trace.map(label_of)

  claim terminates
  claim never panics except ["deep recursion", "deep values"]
  claim (result is :fits) == @allows(activities)
  claim every whole: List<Label> {
    if result is :unfinished(rest) and whole == activities + rest { @allows(whole) }
  }

  // No way to finish it is shorter.
  claim every whole: List<Label> {
    if result is :unfinished(rest) and activities.is_prefix_of(whole) and @allows(whole) {
      activities.size + rest.size <= whole.size
    }
  }

  // Whatever could have come instead is expected. proved.stet shows that nothing else is, and that
  // the trace was fine until then.
  claim every whole: List<Label> {
    if result is :deviates(deviation)
        and deviation.at < min(trace.size, whole.size)
        and activities[..deviation.at].is_prefix_of(whole)
        and @allows(whole) {
      deviation.expected.has(whole[deviation.at])
    }
  }

  claim if result is :deviates(deviation) {
    deviation.at < trace.size and every whole: List<Label> {
      if activities[..=deviation.at].is_prefix_of(whole) { not @allows(whole) }
    }
  }

  (case, taken) = @follow(trace.map(label_of))
  if taken < trace.size {
    prove every whole: List<Label> {
      if taken < whole.size and activities[..taken].is_prefix_of(whole) and @allows(whole) {
        case.allows(whole[taken..]) and whole[taken..][0] == whole[taken]
      }
    }

    return :deviates(Deviation { at: taken, expected: case.next_activities() })
  }

  if case.can_finish() { :fits } else { :unfinished(case.completion()) }
}

// Counts the traces that fit, are unfinished and deviate, and says where they first went wrong.
pub fn Model.summarize<Label: Key + Copy + Owned, Event>(
  self,
  traces: [List<Event>],
  label_of: fn(Event) -> Label,
) -> Summary<Label> {
  claim terminates
  claim result.fitting + result.unfinished + result.deviating == traces.size
  claim result.fitting == traces.count(trace => @allows(trace.map(label_of)))

  // Each trace that doesn't fit is in exactly one finding, and the others are in none.
  claim every position, trace in traces {
    result.findings.count(finding => finding.positions.has(position))
      == Int(not @allows(trace.map(label_of)))
  }

  claim every finding in result.findings {
    finding.positions.size > 0
      and finding.positions.strictly_sorted((a, b) => a < b)
      and every position in finding.positions { 0 <= position < traces.size }
  }

  claim every later, finding in result.findings {
    every earlier in 0..later { not summary.comes_before(finding, result.findings[earlier]) }
  }

  summary.summary_of(traces.map(trace => @first_wrong_step(trace.map(label_of))))
}

// This avoids `check`, whose expected activities and shortest ending can be as large as the model.
internal fn Model.first_wrong_step<Label: Key + Copy + Owned>(
  self,
  activities: [Label],
) -> Step<Label>? {
  claim (result is none) == @allows(activities)

  (case, taken) = @follow(activities)
  if taken == activities.size and case.can_finish() { none } else { step_to(activities, taken) }
}

// Takes as many of the activities as the model allows, and returns the run and that number.
internal fn Model.follow(self, activities: [Label]) -> (Run<Label>, Size) {
  claim result.1 <= activities.size and @leads_to(activities[..result.1], result.0)
  claim every whole: List<Label> {
    if result.1 < activities.size and activities[..=result.1].is_prefix_of(whole) {
      not @allows(whole)
    }
  }

  var case = @start()
  for at, activity in activities {
    // The run always stands for the model after the activities that it has taken.
    invariant @leads_to(activities[..at], case)

    if not case.step(activity) { return (case, at) }
  }

  (case, activities.size)
}

// Whether a run allows exactly what the model does after the activities that are `done`.
internal spec fn Model.leads_to(self, done: [Label], case: Run<Label>) -> Bool {
  every whole: List<Label> {
    if done.is_prefix_of(whole) { @allows(whole) == case.allows(whole[done.size..]) }
  }
}
