// Holds the shortcut to the plain way, which reads the log.

import random { Rng }

import ../tests/samples
import ./cuts
import ./logs
import ./placement { Placement }
import ./strays { stray_node }

// No job has this number.
const extra = 99

// Runs of jobs that finish a little out of order. Some logs have rework, or activities that repeat.
fn runs_of_jobs(edit rng: Rng) -> Log {
  (jobs, max_delay, kind) = (12 + rng.below(50), 2 + rng.below(30), rng.below(5))
  var traces = List.filled_by(2 + rng.below(4), _ => {
    times = List.filled_by(jobs, job => job + rng.below(max_delay))
    List.filled_by(jobs, job => job).sorted_by(job => times[job])
  })

  if kind <= 1 {
    for at in 0..traces.size { traces.push(traces[at] + [extra] + traces[at]) }
  }

  // A sign-off ends every trace, which hides the loop, and comes once in the middle too.
  if kind == 1 {
    for edit trace in traces { trace.push(extra + 1) }
    traces[0].insert(jobs / 2, extra + 1)
  }

  if kind == 2 {
    for edit trace in traces { trace.insert(rng.below(jobs), rng.below(jobs)) }
  }

  // One or two heartbeats come between most of the jobs, and may overlap with them all.
  if kind == 3 {
    beats = 1 + rng.below(2)
    for edit trace in traces {
      for _ in 0..rng.below(4 * jobs) {
        trace.insert(rng.below(trace.size + 1), extra + rng.below(beats))
      }
    }
  }

  Set.of(traces)
}

fn without(log: Log, gone: Int) -> Log { logs.projected(log, activity => activity != gone) }

test "a log that's called tangled has no cut, with or without any of the nodes" (seed: u64) {
  var rng = random.new(seed)
  for log in [runs_of_jobs(edit rng), Set.of(samples.noisy_log(10 + rng.below(30), edit rng))] {
    follows = Follows.of(log)
    (has_cut, events) = (cuts.find(log, follows) is not none, Census.of(log).events)
    for node, activity in follows.activities {
      if is_tangled(follows, events, [node, rng.below(follows.activities.size)]) {
        rest = without(log, activity)
        expect not has_cut and cuts.find(rest, Follows.of(rest)) is none
      }
    }
  }
}

test "no activity of a tangled log has a host" (seed: u64) {
  var rng = random.new(seed)
  for log in [runs_of_jobs(edit rng), Set.of(samples.noisy_log(10 + rng.below(30), edit rng))] {
    follows = Follows.of(log)
    if is_tangled(follows, Census.of(log).events, [0]) {
      placement = Placement.of(log, follows)
      expect not follows.nodes().any(node => placement.has_host_for(node))
    }
  }
}

test "activities that are set apart together are those that would be one at a time" (seed: u64) {
  var rng = random.new(seed), log = runs_of_jobs(edit rng)
  whole = Follows.of(log)
  for activity in whole.activities_at(tangled_strays(log, whole, Census.of(log))) {
    follows = Follows.of(log)
    expect cuts.find(log, follows) is none and not follows.always_restarts()
    expect stray_node(log, follows, Census.of(log)) == follows.node_of(activity)

    var rest = Remainder { traces: log.keys(), follows }
    rest.take_out(follows.node_of(activity))
    log = without(log, activity)
    expect Set.of(rest.traces) == log and rest.follows == Follows.of(log)
  }
}
