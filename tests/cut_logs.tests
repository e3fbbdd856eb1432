// Draws logs of up to nine activities that are hard to cut, each kind in its own way.

import discovery { Tree }
import random { Rng }

import ./plain_facts { facts_of }
import ./samples

pub type Traces = List<List<Int>>

fn runs_of(tree: Tree<Int>, count: Size, edit rng: Rng) -> Traces {
  List.filled_by(count, _ => samples.play(tree, edit rng))
}

// A loop whose way back has three activities.
pub fn long_way_back(edit rng: Rng) -> Traces {
  labels = samples.labels(6 + rng.below(4), edit rng)
  body = samples.any_tree(labels[3..], edit rng)
  way_back = samples.any_tree(labels[..3], edit rng)
  runs_of(:loop(body, way_back), 30, edit rng)
}

// They show most pairs both ways round, but only a few activities begin or end them.
pub fn few_long_traces(edit rng: Rng) -> Traces {
  (count, length) = (3 + rng.below(4), 5 + rng.below(30))
  List.filled_by(2 + rng.below(6), _ => {
    // The higher an activity, the rarer it is.
    List.filled_by(1 + rng.below(length), _ => min(rng.below(count + 2), rng.below(count)))
  })
}

pub fn loops_side_by_side(edit rng: Rng) -> List<Traces> {
  labels = samples.labels(5 + rng.below(3), edit rng)
  tree: Tree<Int> = :concurrent(labels.chunks(2).map(pair => {
    [body, way_back] = pair else return Tree<Int>.activity(pair[0])
    :loop(:activity(body), :activity(way_back))
  }))

  [runs_of(tree, 10, edit rng), runs_of(tree, 30, edit rng), runs_of(tree, 90, edit rng)]
}

// Two workers overlap freely. Each has a few runs that begin with its first activity, and its third
// never ends one.
pub fn two_workers(edit rng: Rng) -> Traces {
  labels = samples.labels(5 + rng.below(2), edit rng)
  workers = labels.chunks(3).map(own => {
    Tree<Int>.choice(List.filled_by(2 + rng.below(3), _ => {
      steps = own[..1] + List.filled_by(rng.below(3), _ => own[rng.below(own.size)])
      Tree<Int>.sequence((steps + [own[rng.below(2)]]).map(step => Tree<Int>.activity(step)))
    }))
  })

  runs_of(:concurrent(workers), 150, edit rng)
}

// The log without each of several steps in turn. A step that's missing ties activities of two
// branches into a group that neither takes whole.
pub fn one_step_missing(traces: Traces) -> List<Traces> {
  facts = facts_of(traces)
  var logs = List<Traces>()
  for (from, to) in facts.edges {
    if from < to and not facts.starts.has(from) and not facts.starts.has(to) {
      kept = traces.filter(trace => not has_step(trace, from, to))
      if not kept.is_empty() { logs.push(kept) }
    }
  }

  logs
}

fn has_step(trace: [Int], from: Int, to: Int) -> Bool {
  any at in 1..trace.size { trace[at - 1] == from and trace[at] == to }
}

// A loop around concurrent work, alone and beside another branch.
pub fn rounds_of_work(edit rng: Rng) -> List<Traces> {
  var labels = samples.labels(7, edit rng)
  (way_back, beside) = (samples.any_tree(labels.split_off(6), edit rng), labels.split_off(5))
  work = [labels[..3], labels[3..4], labels[4..]].map(own => samples.any_tree(own, edit rng))
  rework: Tree<Int> = :loop(:concurrent(work), way_back)
  var logs = List<Traces>()
  for tree in [rework, :concurrent([rework, samples.any_tree(beside, edit rng)])] {
    for count in [20, 100] {
      logs.push(runs_of(tree, count, edit rng).filter(trace => not trace.is_empty()))
    }
  }

  logs
}
