// Compares the package with the plain reading of the tree that it shows.

import discovery { Deviation, Model, Tree, discover }
import random

import ./plain
import ./samples

type Activity = Int where 1 <= it <= 4
type Trace = List<Activity> where it.size <= 6
type Traces = List<Trace> where it.size <= 5

// These labels aren't the numbers that the package gives them, nor in the events' order.
fn label_of(activity: Activity) -> Int { -10 * activity }

fn itself(label: Int) -> Int { label }

test "a trace is accepted exactly when the tree allows it" (traces: Traces) {
  model = discover(traces.map(trace => copy trace[..]), label_of)
  runs = plain.runs_of(model.tree(), 4)
  for trace in plain.all_traces([-10, -20, -30, -40], 4) {
    expect model.accepts(trace, itself) == runs.has(trace)
  }
}

test "the tree has each activity exactly once" (traces: List<List<Activity>>) {
  labels = Set.of(traces.flat_map(trace => trace.map(label_of))).keys().sorted()
  model = discover(traces, label_of)
  expect plain.leaves_of(model.tree()).sorted() == labels
  expect model.activities() == labels
}

test "a run can always be finished, in as few steps as the tree allows" (
  traces: Traces,
  steps: Trace,
) {
  model = discover(traces.map(trace => copy trace[..]), label_of)
  var run = model.start(), done = List<Int>()
  for label in steps.first_items(3).map(label_of) {
    is_offered = run.next_activities().has(label)
    expect run.step(label) == is_offered
    if is_offered { done.push(label) }
  }

  whole = done + run.completion()
  endings =
    plain.runs_of(model.tree(), whole.size).filter(each => each.first_items(done.size) == done)
  expect endings.has(whole)
  expect endings.all(each => each.size == whole.size)
}

test "a deviation is at the first event that no run has there" (traces: Traces, events: Trace) {
  model = discover(traces.map(trace => copy trace[..]), label_of)
  trace = events.first_items(3).map(label_of)
  :deviates(deviation) = model.check(trace, itself) else return

  // This leaves room for one more step, and then for each of the four activities once.
  done = trace[..deviation.at]
  runs = plain.runs_of(model.tree(), done.size + 5).keys()
  onward = runs.filter(run => run.first_items(done.size) == done)
  expect not onward.is_empty()
  expect deviation.expected == Set.of(onward.filter_map(run => run.get(done.size))).keys().sorted()
  expect not deviation.expected.has(trace[deviation.at])
}

test "the two plain readings of a tree agree" (seed: u64) {
  var rng = random.new(seed)
  tree = samples.any_tree([1, 2, 3], edit rng)

  // This leaves room for three events, and then for each activity once.
  runs = plain.runs_of(tree, 6)
  for trace in plain.all_traces([1, 2, 3], 3) {
    expect plain.is_run(tree, trace) == runs.has(trace)
    expect plain.is_start_of_run(tree, trace) == runs.any(run => run.starts_with(trace))
  }
}

test "a large model gives the verdicts that its tree calls for" (seed: u64) {
  var rng = random.new(seed)
  activities = 5 + rng.below(26)
  log = samples.noisy_log(activities, edit rng)
  model = discover(log, itself)
  tree = model.tree()
  expect plain.leaves_of(tree).sorted() == Set.of(log.flat_map(trace => trace)).keys().sorted()

  for recorded in log.first_items(3) {
    played = samples.play(tree, edit rng)
    for trace in [recorded, played] {
      expect_verdict(model, trace.first_items(25))
      expect_verdict(model, samples.damaged(copy trace.first_items(25), activities + 1, edit rng))
    }
  }
}

fn expect_verdict(model: Model<Int>, trace: [Int]) {
  tree = model.tree()
  expect model.accepts(trace, itself) == plain.is_run(tree, trace)
  match model.check(trace, itself) {
    :fits => expect plain.is_run(tree, trace)
    :unfinished(rest) => expect not plain.is_run(tree, trace) and plain.is_run(tree, trace + rest)
    :deviates(Deviation { at, expected }) => {
      expect plain.is_start_of_run(tree, trace[..at])
      expect not plain.is_start_of_run(tree, trace[..=at])
      expect expected
        == model.activities().filter(label => plain.is_start_of_run(tree, trace[..at] + [label]))
    }
  }
}

test "no node has a child of its own kind, or a skip that it doesn't need" (seed: u64) {
  var rng = random.new(seed)
  expect_tidy(discover(samples.noisy_log(2 + rng.below(20), edit rng), itself).tree())
}

test "a withdrawal keeps just the runs that don't have the activity" (traces: Traces) {
  before = discover(traces.map(trace => copy trace[..]), label_of)
  runs = plain.runs_of(before.tree(), 4)
  for gone in before.activities() {
    kept = runs.filter(run => not run.has(gone))
    if kept.is_empty() {
      expect before.withdraw(gone) fails :required(_)
      continue
    }

    model = before.withdraw(gone)
    for trace in plain.all_traces([-10, -20, -30, -40], 4) {
      expect model.accepts(trace, itself) == kept.has(trace)
    }
  }
}

test "withdrawals one after another leave tidy, ordinary models with the rest as it was" (
  seed: u64,
) {
  var rng = random.new(seed)
  activities = 2 + rng.below(20)
  var model = discover(samples.noisy_log(activities, edit rng), itself)
  for gone in samples.labels(activities + 1, edit rng) {
    before = model.tree()
    if not plain.leaves_of(before).has(gone) {
      expect model.withdraw(gone) fails :unknown(_)
    } else if plain.withdrawn(before, gone) is some(tree) {
      model = model.withdraw(gone)
      expect model.tree() == tree
      expect model.activities() == plain.leaves_of(tree).sorted()
      expect_tidy(tree)
      expect_verdict(model, samples.play(before, edit rng).first_items(12))
    } else {
      expect model.withdraw(gone) fails :required(_)
    }
  }
}

fn expect_tidy(tree: Tree<Int>) {
  match tree {
    :skip | :activity(_) => {}
    :sequence(all) => expect all.size > 1 and not all.any(child => child is :sequence(_) | :skip)
    :concurrent(all) =>
      expect all.size > 1 and not all.any(child => child is :concurrent(_) | :skip)
    :choice(all) => {
      expect all.size > 1 and not all.any(child => child is :choice(_))
      if all.has(:skip) { expect all.count(child => plain.is_run(child, [])) == 1 }
    }
    :loop(body, way_back) => {
      expect_tidy(body)
      expect_tidy(way_back)
    }
  }

  if tree is :sequence(all) | :choice(all) | :concurrent(all) {
    for child in all { expect_tidy(child) }
  }
}
