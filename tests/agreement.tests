// Compares the package with the plain reading of the tree that it shows.

import discovery { discover }

import ./plain

type Activity = Int where 1 <= it <= 4
type Trace = List<Activity> where it.size <= 6
type Traces = List<Trace> where it.size <= 5

// These labels aren't the numbers that the package gives them, nor in the events' order.
fn label_of(activity: Activity) -> Int { -10 * activity }

fn itself(label: Int) -> Int { label }

test "a trace is accepted exactly when the tree allows it" (traces: Traces) {
  model = discover(traces.map(trace => copy trace[..]), label_of)
  runs = plain.runs_of(model.tree(), 4)
  for trace in plain.all_traces([-10, -20, -30, -40], 4) {
    expect model.accepts(trace, itself) == runs.has(trace)
  }
}

test "the tree has each activity exactly once" (traces: List<List<Activity>>) {
  labels = Set.of(traces.flat_map(trace => trace.map(label_of))).keys().sorted()
  model = discover(traces, label_of)
  expect plain.leaves_of(model.tree()).sorted() == labels
  expect model.activities() == labels
}

test "a run can always be finished, in as few steps as the tree allows" (
  traces: Traces,
  steps: Trace,
) {
  model = discover(traces.map(trace => copy trace[..]), label_of)
  var run = model.start(), done = List<Int>()
  for label in steps.first_items(3).map(label_of) {
    is_offered = run.next_activities().has(label)
    expect run.step(label) == is_offered
    if is_offered { done.push(label) }
  }

  whole = done + run.completion()
  endings =
    plain.runs_of(model.tree(), whole.size).filter(each => each.first_items(done.size) == done)
  expect endings.has(whole)
  expect endings.all(each => each.size == whole.size)
}

test "a deviation is at the first event that no run has there" (traces: Traces, events: Trace) {
  model = discover(traces.map(trace => copy trace[..]), label_of)
  trace = events.first_items(3).map(label_of)
  :deviates(deviation) = model.check(trace, itself) else return

  // This leaves room for one more step, and then for each of the four activities once.
  done = trace[..deviation.at]
  runs = plain.runs_of(model.tree(), done.size + 5).keys()
  onward = runs.filter(run => run.first_items(done.size) == done)
  expect not onward.is_empty()
  expect deviation.expected == Set.of(onward.filter_map(run => run.get(done.size))).keys().sorted()
  expect not deviation.expected.has(trace[deviation.at])
}
