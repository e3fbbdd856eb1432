// Summaries of whole logs.

import discovery { Finding, Step, Summary, discover }
import random

import ./samples
import ./words { Traces, itself, log_of, model_of }

fn finding(take from: Text?, take to: Text?, take positions: List<Int>) -> Finding<Text> {
  Finding { step: Step { from, to }, positions }
}

fn eight_stays() -> Summary<Text> {
  model = model_of(log_of(["register triage treat discharge"]))
  stays = log_of([
    "register triage treat discharge",
    "register triage treat discharge bill",
    "register triage",
    "register treat",
    "",
    "register treat discharge",
    "triage",
    "register triage",
  ])

  model.summarize(stays, itself)
}

test "findings with more traces come first, and ties go by their first position" {
  expect eight_stays() == Summary {
    fitting: 1,
    unfinished: 3,
    deviating: 4,
    findings: [
      finding("triage", none, [2, 7]),
      finding("register", "treat", [3, 5]),
      finding("discharge", "bill", [1]),
      finding(none, none, [4]),
      finding(none, "triage", [6]),
    ],
  }
}

test "a summary prints with one finding on each line" {
  expect "{eight_stays()}" == """
    1 fitting, 3 unfinished, 4 deviating
    2 traces went from triage to the end, at positions 2, 7
    2 traces went from register to treat, at positions 3, 5
    1 trace went from discharge to bill, at position 1
    1 trace went from the beginning to the end, at position 4
    1 trace went from the beginning to triage, at position 6
    """
}

test "a log with no traces has three zeros and no findings" {
  summary = model_of(log_of([])).summarize(log_of([]), itself)
  expect summary == Summary<Text> { fitting: 0, unfinished: 0, deviating: 0, findings: [] }
  expect "{summary}" == "0 fitting, 0 unfinished, 0 deviating"
}

test "activities that the model never saw are told apart" {
  summary = model_of(log_of(["a"])).summarize(log_of(["a x", "a y", "a y z"]), itself)
  expect summary.findings == [finding("a", "y", [1, 2]), finding("a", "x", [0])]
}

test "a label can't pass for the end, or break a finding's line" {
  log: Traces = [["the end"], ["two\nlines"], []]
  expect "{model_of(log_of(["a"])).summarize(log, itself)}" == """
    0 fitting, 1 unfinished, 2 deviating
    1 trace went from the beginning to "the end", at position 0
    1 trace went from the beginning to "two\\nlines", at position 1
    1 trace went from the beginning to the end, at position 2
    """
}

test "a summary agrees with checking each trace alone" (seed: u64) {
  var rng = random.new(seed)
  activities = 1 + rng.below(6)
  mined = samples.noisy_log(activities, edit rng)
  model = discover(mined, itself)
  log = mined + (mined + mined).map(trace => samples.damaged(trace, activities + 2, edit rng))

  var expected = Summary<Int> { fitting: 0, unfinished: 0, deviating: 0, findings: [] }
  for position, trace in log {
    step = match model.check(trace, itself) {
      :fits => {
        expected.fitting += 1
        continue
      }
      :unfinished(_) => {
        expected.unfinished += 1
        Step<Int> { from: trace.last(), to: none }
      }
      :deviates(deviation) => {
        expected.deviating += 1
        Step<Int> { from: trace[..deviation.at].last(), to: trace[deviation.at] }
      }
    }

    if edit expected.findings.first_where(known => known.step == step) is some(known) {
      known.positions.push(position)
    } else {
      expected.findings.push(Finding { step, positions: [position] })
    }
  }

  // The sort is stable, so ties stay in the order in which they were first seen.
  expected.findings.sort_by(known => -known.positions.size)
  expect model.summarize(log, itself) == expected
}
