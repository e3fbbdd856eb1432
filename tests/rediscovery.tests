// Given enough of a tree's runs, the miner should find that tree again, or one that means the same.

import discovery { Tree, discover }
import random { Rng }

import ./plain

// With five activities, each pair that can follow each other does so in some run of this size.
const longest_run = 9

// The inductive miner is only known to rediscover a tree that has no skips, and in which no
// activity can both begin and end a loop's body.
fn random_tree(labels: [Int], edit rng: Rng) -> Tree<Int> {
  if labels is [only] { return :activity(only) }
  middle = 1 + rng.below(labels.size - 1)
  (left, right) = (labels[..middle], labels[middle..])
  match rng.below(if left.size > 1 { 5 } else { 3 }) {
    0 => :sequence([random_tree(left, edit rng), random_tree(right, edit rng)])
    1 => :choice([random_tree(left, edit rng), random_tree(right, edit rng)])
    2 => :concurrent([random_tree(left, edit rng), random_tree(right, edit rng)])
    else => {
      body: Tree<Int> = :sequence([:activity(left[0]), random_tree(left[1..], edit rng)])
      :loop(body, random_tree(right, edit rng))
    }
  }
}

test "a tree is rediscovered from its runs" (seed: u64) {
  var rng = random.new(seed), labels: List<Int> = [1, 2, 3, 4, 5]
  rng.shuffle(edit labels)
  runs = plain.runs_of(random_tree(labels, edit rng), longest_run)
  expect plain.runs_of(discover(runs.keys(), label => label).tree(), longest_run) == runs
}
