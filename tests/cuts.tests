// Compares the cuts that the miner finds with their textbook definitions, which are tried here on
// every way to divide the activities in two.

import random

import ../src/cuts
import ../src/follows { Follows }
import ../src/process { Operator }
import ./samples

data Facts { edges: Set<(Int, Int)>, paths: Set<(Int, Int)>, starts: Set<Int>, ends: Set<Int> }

fn facts_of(traces: [List<Int>], activities: [Int]) -> Facts {
  var edges = Set<(Int, Int)>()
  for trace in traces {
    for at in 1..trace.size { edges.add((trace[at - 1], trace[at])) }
  }

  var paths = copy edges
  for via in activities {
    for from in activities {
      for to in activities {
        if paths.has((from, via)) and paths.has((via, to)) { paths.add((from, to)) }
      }
    }
  }

  starts = Set.of(traces.filter_map(trace => trace.first()))
  Facts { edges, paths, starts, ends: Set.of(traces.filter_map(trace => trace.last())) }
}

fn is_cut(facts: Facts, operator: Operator, left: [Int], right: [Int]) -> Bool {
  Facts { edges, paths, starts, ends } = facts
  sides_fit = match operator {
    :choice | :sequence => true
    :concurrent => [left, right].all(side => {
      side.any(activity => starts.has(activity)) and side.any(activity => ends.has(activity))
    })
    :loop => not right.any(activity => starts.has(activity) or ends.has(activity))
  }

  sides_fit and left.all(a => right.all(b => {
    (there, back) = (edges.has((a, b)), edges.has((b, a)))
    match operator {
      :choice => not there and not back
      :sequence => paths.has((a, b)) and not paths.has((b, a))
      :concurrent => there and back
      :loop => (not there or (ends.has(a) and ends.all(end => edges.has((end, b)))))
        and (not back or (starts.has(a) and starts.all(start => edges.has((b, start)))))
    }
  }))
}

// Every way to put some of the activities on the left, and the rest on the right.
fn divisions(activities: [Int]) -> List<(List<Int>, List<Int>)> {
  [first, ..] = activities else return [([], [])]
  var all = List<(List<Int>, List<Int>)>()
  for (left, right) in divisions(activities[1..]) {
    all.push(([first] + left, right))
    all.push((left, [first] + right))
  }

  all
}

// The textbook would also pair any activities that only begin traces with any that only end them.
// That's a guess, so the miner wants one branch whose activities plainly belong together.
fn is_one_branch(facts: Facts, activities: [Int]) -> Bool {
  divisions(activities).all(((left, right)) => {
    left.is_empty()
      or right.is_empty()
      or left.any(a => right.any(b => not facts.edges.has((a, b)) or not facts.edges.has((b, a))))
  })
}

fn expect_textbook_cut(traces: [List<Int>]) {
  activities = Set.of(traces.flat_map(trace => trace)).keys().sorted()
  facts = facts_of(traces, activities)
  both_sided = divisions(activities).filter(((left, right)) => left.size > 0 and right.size > 0)
  in_turn = [Operator.choice, :sequence, :concurrent, :loop]
  first_to_fit = in_turn
    .filter(operator => {
      both_sided.any(((left, right)) => {
        is_cut(facts, operator, left, right)
          and (operator != :concurrent or is_one_branch(facts, left))
      })
    })
    .first()

  found = cuts.find(Follows.of(Set.of(traces)))
  expect found.map(cut => cut.operator) == first_to_fit
  cut = found else return
  expect cut.parts.join([]).sorted() == activities
  for at in 1..cut.parts.size {
    expect is_cut(facts, cut.operator, cut.parts[..at].join([]), cut.parts[at..].join([]))
  }

  // Nothing stays in a loop's body that could be on its way back.
  for (left, right) in both_sided {
    if cut.operator == :loop and is_cut(facts, :loop, left, right) {
      expect right.all(activity => cut.parts[1].has(activity))
    }
  }
}

test "a cut is found just when there is one, and it's of the first kind that fits" (seed: u64) {
  var rng = random.new(seed)
  expect_textbook_cut(samples.noisy_log(2 + rng.below(8), edit rng))
}

test "a way back is told from the inside of a loop's body" (seed: u64) {
  var rng = random.new(seed)
  labels = samples.labels(6 + rng.below(4), edit rng)
  (body, way_back) =
    (samples.any_tree(labels[3..], edit rng), samples.any_tree(labels[..3], edit rng))
  expect_textbook_cut(List.filled_by(30, _ => samples.play(:loop(body, way_back), edit rng)))
}

test "concurrent branches aren't made by guessing which beginning goes with which end" {
  traces: List<List<Int>> = [[1, 2, 3, 4, 1, 3, 2, 4, 3, 1, 4, 2], [3, 4, 1, 2, 1, 2, 3, 4, 3, 4]]
  expect is_cut(facts_of(traces, [1, 2, 3, 4]), :concurrent, [1, 2], [3, 4])
  expect is_cut(facts_of(traces, [1, 2, 3, 4]), :concurrent, [1, 4], [3, 2])
  expect cuts.find(Follows.of(Set.of(traces))) is none
  expect_textbook_cut(traces)
}
