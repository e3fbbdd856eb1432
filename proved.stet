// Laws about several calls. This file is only here for its proofs, and users can't import it.
//
// Generic code is proved for the types that it's given, so these use a record for an event and text
// for its label.

import ./discovery { Model, Run, discover, discover_usual }
import ./src/habits { new_name, score_in }
import ./src/noise { is_noise }
import ./src/variants { variants_of }

pub data Event { activity: Text, time: Int }

fn activity_of(event: Event) -> Text { event.activity }

fn itself(activity: Text) -> Text { activity }

// The model replays every supplied trace, including empty ones.
pub fn replays_every_trace(traces: [List<Event>]) -> Bool {
  claim result

  model = discover(traces, activity_of)
  traces.all(trace => model.accepts(trace, activity_of))
}

// It can never deadlock: any partial run that it allows can be carried on to a proper finish.
pub fn never_deadlocks(model: Model<Text>, steps: [Text]) -> Bool {
  claim result

  var run = model.start(), done = List<Text>()
  for activity in steps {
    invariant model.leads_to(done, run)

    if run.step(activity) { done.push(activity) }
  }

  model.accepts(done + run.completion(), itself)
}

// A new trace is accepted exactly when the tree that's shown allows it.
pub fn accepts_what_is_shown(model: Model<Text>, trace: [Event]) -> ProofOnly<Bool> {
  claim result

  (tree, is_accepted) = (model.tree(), model.accepts(trace, activity_of))
  proof_only(is_accepted == tree.allows(trace.map(activity_of)))
}

// Each activity of the traces is in the tree exactly once, and no other is in it.
pub fn shows_each_activity_once(traces: [List<Event>], activity: Text) -> ProofOnly<Bool> {
  claim result

  tree = discover(traces, activity_of).tree()
  was_seen = traces.any(trace => trace.any(event => event.activity == activity))
  proof_only(tree.count_of(activity) == if was_seen { 1 } else { 0 })
}

// A run offers exactly the activities that it would take.
pub fn offers_what_it_takes(run: Run<Text>, activity: Text) -> Bool {
  claim result

  var ahead = copy run
  run.next_activities().has(activity) == ahead.step(activity)
}

// The verdicts of `check` are proved for these types, since this calls it.
pub fn checks_agree(model: Model<Text>, trace: [Event]) -> Bool {
  claim result

  (model.check(trace, activity_of) is :fits) == model.accepts(trace, activity_of)
}

// A deviation is at the first wrong event: the events before it do begin a run that's accepted.
// `follow` only helps to find that run.
pub fn was_fine_until_deviation(model: Model<Text>, trace: [Event]) -> Bool {
  claim result

  :deviates(deviation) = model.check(trace, activity_of) else return true
  activities = trace.map(activity_of)
  (run, _) = model.follow(activities)
  model.accepts(activities[..deviation.at] + run.completion(), itself)
}

// Each activity that a deviation expects does come there in a run that's accepted.
pub fn expects_only_what_fits(model: Model<Text>, trace: [Event], activity: Text) -> Bool {
  claim result

  :deviates(deviation) = model.check(trace, activity_of) else return true
  if not deviation.expected.has(activity) { return true }
  activities = trace.map(activity_of)
  var run = model.follow(activities).0
  _ = run.step(activity)
  model.accepts(activities[..deviation.at] + [activity] + run.completion(), itself)
}

// Shuffling or repeating the traces gives the same model.
pub proof fn ignores_order_and_repeats(traces: [List<Event>], others: [List<Event>]) {
  require every trace in traces { others.has(trace) }
  require every trace in others { traces.has(trace) }
  claim if discover(traces, activity_of) returns model {
    if discover(others, activity_of) returns other { identical(model, other) }
  }

  same_members_sorted(
    variants_of(traces, activity_of),
    variants_of(others, activity_of),
    (a, b) => a < b,
  )
}

// A summary counts each trace just as checking it alone would judge it.
pub fn counts_as_checks_do(model: Model<Text>, traces: [List<Event>]) -> Bool {
  claim result

  summary = model.summarize(traces, activity_of)
  verdicts = traces.map(trace => model.check(trace, activity_of))
  spec wrong_steps = traces.map(trace => model.first_wrong_step(trace.map(activity_of)))
  prove every at, verdict in verdicts {
    (verdict is :unfinished(_)) == (wrong_steps[at] is some(step) and step.to is none)
  }

  summary.fitting == verdicts.count(verdict => verdict is :fits)
    and summary.unfinished == verdicts.count(verdict => verdict is :unfinished(_))
    and summary.deviating == verdicts.count(verdict => verdict is :deviates(_))
}

// A trace's finding is at the place where checking it alone says that it went wrong.
pub fn finds_where_checks_do(model: Model<Text>, traces: [List<Event>], position: Size) -> Bool {
  require position < traces.size
  claim result

  activities = traces[position].map(activity_of)
  at = match model.check(traces[position], activity_of) {
    :fits => return true
    :unfinished(_) => activities.size
    :deviates(deviation) => deviation.at
  }

  model.summarize(traces, activity_of).findings.all(finding => {
    finding.positions.has(position)
      == (finding.step.from == activities.get(at - 1) and finding.step.to == activities.get(at))
  })
}

// At a noise level, the model replays every trace that wasn't set aside.
pub fn replays_what_is_left(traces: [List<Event>], level: Int, position: Size) -> Bool {
  require position < traces.size
  claim if succeeds { result }

  usual = discover_usual(traces, activity_of, level)
  usual.set_aside.any(trace => trace.position == position)
    or usual.model.accepts(traces[position], activity_of)
}

// After a withdrawal, a trace is accepted just if it was before and doesn't have that activity.
pub fn withdraws_just_that(model: Model<Text>, activity: Text, trace: [Event]) -> Bool {
  claim if succeeds { result }

  has_it = trace.any(event => event.activity == activity)
  model.withdraw(activity).accepts(trace, activity_of)
    == (model.accepts(trace, activity_of) and not has_it)
}

// A withdrawal never leaves a model that refuses everything: a trace that the old one accepted is
// always left.
pub fn leaves_a_way_through(model: Model<Text>, activity: Text) -> Bool {
  claim if succeeds { result }

  way = model.withdraw(activity).start().completion()
  model.accepts(way, itself) and not way.has(activity)
}

// Whether a trace is set aside doesn't depend on the order of the log. `discover_usual` claims to
// set aside just the traces that `is_noise` picks.
pub proof fn noise_ignores_order(
  log: [List<Text>],
  shuffled: [List<Text>],
  level: Int,
  trace: [Text],
) {
  require is_permutation(log, shuffled)
  claim is_noise(log, level, trace) == is_noise(shuffled, level, trace)

  habits.scores_ignore_order(log, shuffled, trace)
  prove every other in log { score_in(log, other) == score_in(shuffled, other) } by {
    habits.scores_ignore_order(log, shuffled, other)
  }
}

// Nor does it depend on the activities' names, so long as different ones stay different.
pub proof fn noise_ignores_names(
  log: [List<Text>],
  other: [List<Text>],
  level: Int,
  names: Map<Text, Text>,
  old_names: Map<Text, Text>,
) {
  require every name: Text {
    new_name(old_names, new_name(names, name)) == name
      and new_name(names, new_name(old_names, name)) == name
  }

  require habits.is_renamed(log, other, names)
  claim every position, trace in log {
    is_noise(log, level, trace) == is_noise(other, level, other[position])
  }

  prove habits.is_renamed(other, log, old_names)
  prove every position, trace in log {
    score_in(log, trace) == score_in(other, other[position])
  } by {
    habits.renaming_raises_no_score(log, other, names, position)

    // Naming them back raises none either, so the scores are equal.
    habits.renaming_raises_no_score(other, log, old_names, position)
  }
}
