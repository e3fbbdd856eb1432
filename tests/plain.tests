// A slow, plain reading of a process tree. It lists the tree's runs, and shares no code with the
// package's replay.

import discovery { Tree }

pub type Runs = Set<List<Int>>

// Every complete run of the tree that has at most `limit` activities.
pub fn runs_of(tree: Tree<Int>, limit: Int) -> Runs {
  var runs: Runs = Set()
  match tree {
    :skip => runs.add([])
    :activity(label) => if limit > 0 { runs.add([label]) }
    :choice(children) => for child in children { runs.add_all(runs_of(child, limit)) }
    :sequence(children) => {
      runs.add([])
      for child in children { runs = in_turn(runs, runs_of(child, limit), limit) }
    }
    :concurrent(children) => {
      runs.add([])
      for child in children { runs = woven(runs, runs_of(child, limit), limit) }
    }
    :loop(body, way_back) => {
      runs = runs_of(body, limit)
      another_turn = in_turn(runs_of(way_back, limit), runs, limit)
      for _ in 0..limit { runs.add_all(in_turn(runs, another_turn, limit)) }
    }
  }

  runs
}

fn in_turn(firsts: Runs, seconds: Runs, limit: Int) -> Runs {
  var runs: Runs = Set()
  for first in firsts {
    for second in seconds {
      if first.size + second.size <= limit { runs.add(first + second) }
    }
  }

  runs
}

fn woven(firsts: Runs, seconds: Runs, limit: Int) -> Runs {
  var runs: Runs = Set()
  for first in firsts {
    for second in seconds {
      if first.size + second.size <= limit { weave(edit runs, [], first, second) }
    }
  }

  runs
}

fn weave(edit runs: Runs, done: [Int], first: [Int], second: [Int]) {
  if first.is_empty() or second.is_empty() {
    runs.add(done + first + second)
    return
  }

  weave(edit runs, done + first[..1], first[1..], second)
  weave(edit runs, done + second[..1], first, second[1..])
}

// The labels of the tree's leaves, from left to right.
pub fn leaves_of(tree: Tree<Int>) -> List<Int> {
  match tree {
    :skip => []
    :activity(label) => [label]
    :sequence(children) | :choice(children) | :concurrent(children) => children.flat_map(leaves_of)
    :loop(body, way_back) => leaves_of(body) + leaves_of(way_back)
  }
}

// Every list of at most `limit` of the labels.
pub fn all_traces(labels: [Int], limit: Int) -> List<List<Int>> {
  var traces: List<List<Int>> = [[]]
  if limit == 0 { return traces }
  for rest in all_traces(labels, limit - 1) {
    for label in labels { traces.push([label] + rest) }
  }

  traces
}
