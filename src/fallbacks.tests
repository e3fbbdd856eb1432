import random { Rng }

import ../tests/samples

// The graph is a ring, which stays in one piece without any one activity. It starts at 1 to 4, and
// ends at 5 to 8.
const ring: List<List<Int>> = [[1, 5], [2, 5], [2, 6], [3, 6], [3, 7], [4, 7], [4, 8], [1, 8]]

fn fallback_with(trace: List<Int>) -> Plan {
  log = Set.of(ring + [trace])
  choose(log, Follows.of(log))
}

fn turns(lasts: [Int], firsts: [Int]) -> Plan {
  :repeat(Turns { lasts: Set.of(lasts), firsts: Set.of(firsts) })
}

test "a trace that starts over after an end is only split after ends" {
  expect fallback_with([1, 5, 2, 6]) == turns([5, 6, 7, 8], [1, 2, 3, 4])
}

test "a trace that starts over before an end is split before every start" {
  expect fallback_with([1, 2, 6]) == turns([1, 2, 3, 4, 5, 6, 7, 8], [1, 2, 3, 4])
}

const stray = 99

// Some busy activities run in any order, and then the last of a trace's own. The stray one comes
// before or after them all, which ties the log in a knot that only its removal undoes.
fn knot_with(busy: Size) -> Log {
  all = List.filled_by(busy, at => at + 1)
  var log: Log = Set.of([[stray] + all + [50], all + [50, stray]])
  for first in all {
    for second in all.filter(other => other != first) {
      log.add([first, second] + all.filter(other => other != first and other != second) + [50])
    }
  }

  log
}

fn set_apart(log: Log) -> Int? {
  :cut(cut) = choose(log, Follows.of(log)) else return none
  cut.parts[1].first()
}

test "the eight activities with the most neighbors are tried as the stray one, and no more" {
  // The stray activity has fewer neighbors than the busy ones, and than 50.
  for busy in 4..=6 { expect set_apart(knot_with(busy)) == stray }

  // It's ninth now, so the busiest of those that every trace has once is taken.
  expect set_apart(knot_with(7)) == 1
}

test "a stray activity is found among many that have fewer neighbors" {
  steps = List.filled_by(30, at => at)
  var log: Log = Set.of([steps])
  for at in [0, 10, 20, 30] { log.add(steps[..at] + [stray] + steps[at..]) }
  expect set_apart(log) == stray
}

// Runs of jobs that finish a little out of order. Some logs have rework, or activities that repeat.
fn runs_of_jobs(edit rng: Rng) -> Log {
  (jobs, max_delay, kind) = (12 + rng.below(50), 2 + rng.below(30), rng.below(5))
  var traces = List.filled_by(2 + rng.below(4), _ => {
    times = List.filled_by(jobs, job => job + rng.below(max_delay))
    List.filled_by(jobs, job => job).sorted_by(job => times[job])
  })

  if kind <= 1 {
    for at in 0..traces.size { traces.push(traces[at] + [stray] + traces[at]) }
  }

  // A sign-off ends every trace, which hides the loop, and comes once in the middle too.
  if kind == 1 {
    for edit trace in traces { trace.push(stray + 1) }
    traces[0].insert(jobs / 2, stray + 1)
  }

  if kind == 2 {
    for edit trace in traces { trace.insert(rng.below(jobs), rng.below(jobs)) }
  }

  // One or two heartbeats come between most of the jobs, and may overlap with them all.
  if kind == 3 {
    beats = 1 + rng.below(2)
    for edit trace in traces {
      for _ in 0..rng.below(4 * jobs) {
        trace.insert(rng.below(trace.size + 1), stray + rng.below(beats))
      }
    }
  }

  Set.of(traces)
}

fn without(log: Log, gone: Int) -> Log { logs.projected(log, activity => activity != gone) }

test "a log that's called tangled has no cut, with or without any of the nodes" (seed: u64) {
  var rng = random.new(seed)
  for log in [runs_of_jobs(edit rng), Set.of(samples.noisy_log(10 + rng.below(30), edit rng))] {
    follows = Follows.of(log)
    has_cut = cuts.find(log, follows) is not none
    for node, activity in follows.activities {
      if tangle.is_tangled(follows, event_counts(log), [node, rng.below(follows.activities.size)]) {
        rest = without(log, activity)
        expect not has_cut and cuts.find(rest, Follows.of(rest)) is none
      }
    }
  }
}

test "activities that are set apart together are those that would be one at a time" (seed: u64) {
  var rng = random.new(seed), log = runs_of_jobs(edit rng)
  whole = Follows.of(log)
  for activity in whole.activities_at(tangled_strays(log, whole)) {
    follows = Follows.of(log)
    expect cuts.find(log, follows) is none and not always_restarts(follows)
    expect stray_node(log, follows) == follows.node_of(activity)

    var rest = copy follows, traces = log.keys()
    rest.remove_single(follows.node_of(activity), edit traces)
    log = without(log, activity)
    expect Set.of(traces) == log and rest == Follows.of(log)
  }
}
