// Makes random trees and logs that are too large for their runs to be listed.

import discovery { Tree }
import random { Rng }

// The labels from 1 to `count`, in a random order.
pub fn labels(count: Int, edit rng: Rng) -> List<Int> {
  var all = List.filled_by(count, at => at + 1)
  rng.shuffle(edit all)
  all
}

// A tree of any shape that has each label once.
pub fn any_tree(leaves: [Int], edit rng: Rng) -> Tree<Int> {
  match rng.below(10) {
    0 => return :choice([any_tree(leaves, edit rng), :skip])
    1 => return :loop(any_tree(leaves, edit rng), :skip)
    else => if leaves is [only] { return :activity(only) }
  }

  middle = 1 + rng.below(leaves.size - 1)
  (left, right) = (any_tree(leaves[..middle], edit rng), any_tree(leaves[middle..], edit rng))
  match rng.below(7) {
    0..=2 => :sequence([left, right])
    3 => :choice([left, right])
    4 | 5 => :concurrent([left, right])
    else => :loop(left, right)
  }
}

// One of the tree's runs.
pub fn play(tree: Tree<Int>, edit rng: Rng) -> List<Int> {
  var trace = List<Int>()
  match tree {
    :skip => {}
    :activity(label) => trace.push(label)
    :choice(children) => trace = play(children[rng.below(children.size)], edit rng)
    :sequence(children) => for child in children { trace.append(play(child, edit rng)) }
    :concurrent(children) => for child in children {
      trace = woven(trace, play(child, edit rng), edit rng)
    }
    :loop(body, way_back) => {
      trace = play(body, edit rng)
      while rng.below(4) == 0 {
        trace.append(play(way_back, edit rng))
        trace.append(play(body, edit rng))
      }
    }
  }

  trace
}

fn woven(first: [Int], second: [Int], edit rng: Rng) -> List<Int> {
  if first.is_empty() or second.is_empty() { return first + second }
  if rng.below(first.size + second.size) < first.size {
    first[..1] + woven(first[1..], second, edit rng)
  } else {
    second[..1] + woven(first, second[1..], edit rng)
  }
}

// The trace with one mistake: it stops early, or an event is added, dropped or moved.
pub fn damaged(take trace: List<Int>, activities: Int, edit rng: Rng) -> List<Int> {
  kind = rng.below(4)
  if kind == 0 or trace.is_empty() {
    trace.insert(rng.below(trace.size + 1), 1 + rng.below(activities))
    return trace
  }

  at = rng.below(trace.size)
  event = trace.remove(at)
  if kind == 1 { trace.truncate(at) }
  if kind == 2 { trace.insert(rng.below(trace.size + 1), event) }
  trace
}

// Up to 30 runs of a random tree, of which up to two have a mistake.
pub fn noisy_log(activities: Int, edit rng: Rng) -> List<List<Int>> {
  tree = any_tree(labels(activities, edit rng), edit rng)
  (count, mistakes) = (3 + rng.below(28), rng.below(3))
  List.filled_by(count, at => {
    trace = play(tree, edit rng)
    if at < mistakes { damaged(trace, activities, edit rng) } else { trace }
  })
}
