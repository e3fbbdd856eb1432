// Given enough of a tree's runs, the miner should find that tree again, or one that means the same.

import discovery { Tree, discover }
import random { Rng }

import ./plain
import ./samples

// With five activities, each pair that can follow each other does so in some run of this size.
const longest_run = 9

// The inductive miner is only known to rediscover a tree that has no skips, and in which no
// activity can both begin and end a loop's body.
fn random_tree(labels: [Int], edit rng: Rng) -> Tree<Int> {
  if labels is [only] { return :activity(only) }
  middle = 1 + rng.below(labels.size - 1)
  (left, right) = (labels[..middle], labels[middle..])
  match rng.below(if left.size > 1 { 5 } else { 3 }) {
    0 => :sequence([random_tree(left, edit rng), random_tree(right, edit rng)])
    1 => :choice([random_tree(left, edit rng), random_tree(right, edit rng)])
    2 => :concurrent([random_tree(left, edit rng), random_tree(right, edit rng)])
    else => {
      body: Tree<Int> = :sequence([:activity(left[0]), random_tree(left[1..], edit rng)])
      :loop(body, random_tree(right, edit rng))
    }
  }
}

test "a tree is rediscovered from its runs" (seed: u64) {
  var rng = random.new(seed), labels: List<Int> = [1, 2, 3, 4, 5]
  rng.shuffle(edit labels)
  runs = plain.runs_of(random_tree(labels, edit rng), longest_run)
  expect plain.runs_of(discover(runs.keys(), label => label).tree(), longest_run) == runs
}

test "a larger tree is rediscovered, with its skips and silent loops" (seed: u64) {
  var rng = random.new(seed)
  tree = tree_with_skips(samples.labels(6 + rng.below(11), edit rng), edit rng)
  expect_rediscovered(tree, telling_runs(tree))
}

// A tree that a log can tell from any other: no node can be skipped just because its parts can, and
// a loop's body begins with an activity that can't end it.
fn tree_with_skips(labels: [Int], edit rng: Rng) -> Tree<Int> {
  if labels is [only] { return :activity(only) }
  kind = rng.below(10)
  if kind == 0 and labels.size > 2 {
    // With fewer than three stages, those of a silent loop would look like concurrent branches.
    return :loop(:sequence([loop_body(labels[1..], edit rng), :activity(labels[0])]), :skip)
  }

  middle = 1 + rng.below(labels.size - 1)
  var right = tree_with_skips(labels[middle..], edit rng)
  if kind <= 2 and middle > 1 { return :loop(loop_body(labels[..middle], edit rng), right) }

  left = tree_with_skips(labels[..middle], edit rng)
  if kind <= 4 { return :choice([left, right]) }

  // Which activities follow which can't show that concurrent branches are skipped together.
  is_merged = kind <= 6 and right is :concurrent(_)
  if rng.below(3) == 0 and not is_merged { right = :choice([right, :skip]) }
  match kind {
    5 | 6 => :concurrent([left, right])
    7 => :sequence([right, left])
    else => :sequence([left, right])
  }
}

fn loop_body(labels: [Int], edit rng: Rng) -> Tree<Int> {
  :sequence([:activity(labels[0]), tree_with_skips(labels[1..], edit rng)])
}

// A few runs that show every fact that any run of the tree does. Its nodes have two children.
fn telling_runs(tree: Tree<Int>) -> List<List<Int>> {
  (lefts, rights) = match tree {
    :skip => return [[]]
    :activity(label) => return [[label]]
    :sequence(all) | :choice(all) | :concurrent(all) => (telling_runs(all[0]), telling_runs(all[1]))
    :loop(body, way_back) => (telling_runs(body), telling_runs(way_back))
  }

  labels = plain.leaves_of(tree)
  var runs = List<List<Int>>(), seen = Set<Fact>()
  for left in lefts {
    for right in rights {
      for run in combined(tree, left, right, lefts[0]) {
        known = seen.size
        seen.extend(facts_of(run, labels))
        if seen.size > known { runs.push(run) }
      }
    }
  }

  runs
}

// A run's start and end count as the label 0.
type Fact = neighbors(Int, Int) | one_without_other(Int, Int)

fn facts_of(run: [Int], labels: [Int]) -> List<Fact> {
  marked = [0] + run + [0]
  var facts = List<Fact>()
  for at in 1..marked.size { facts.push(:neighbors(marked[at - 1], marked[at])) }
  for missing in labels.filter(label => not run.has(label)) {
    for label in run { facts.push(:one_without_other(label, missing)) }
  }

  facts
}

fn combined(tree: Tree<Int>, left: [Int], right: [Int], other_left: [Int]) -> List<List<Int>> {
  var runs = List<List<Int>>()
  match tree {
    :choice(_) => runs = [copy left, copy right]
    :loop(_, _) => runs = [copy left, left + right + other_left, other_left + right + left]
    :concurrent(_) => for i in 0..=left.size {
      for j in 0..=right.size {
        runs.push(left[..i] + right[..j] + left[i..] + right[j..])
        runs.push(right[..j] + left[..i] + right[j..] + left[i..])
      }
    }
    else => runs.push(left + right)
  }

  runs
}

// The two halves of a short loop follow each other both ways round, as concurrent branches do.
test "short loops are rediscovered beside other branches, whatever their names" (seed: u64) {
  var rng = random.new(seed), labels = samples.labels(12, edit rng)
  branches = List.filled_by(2 + rng.below(2), _ => {
    any_branch(labels.split_off(labels.size - 1 - rng.below(4)), edit rng)
  })

  (tree, runs) = (Tree<Int>.concurrent(branches), overlapping_runs(branches))
  expect_rediscovered(tree, runs)

  // The same holds further down a tree.
  (hello, quit) = (Tree<Int>.activity(20), Tree<Int>.activity(21))
  expect_rediscovered(:sequence([hello, tree, quit]), runs.map(run => [20] + run + [21]))
  expect_rediscovered(:loop(hello, tree), runs.map(run => [20] + run + [20]) + [[20]])
}

test "a loop around concurrent work is rediscovered, alone and beside another branch" (seed: u64) {
  var rng = random.new(seed), labels = samples.labels(12, edit rng)

  // Two branches with ways back of their own would leave no concurrent split to start from.
  var branches: List<Tree<Int>> = [any_branch(labels.split_off(8 + rng.below(3)), edit rng)]
  for _ in 0..=rng.below(2) {
    branches.push(stage(labels.split_off(labels.size - 1 - rng.below(2)), edit rng))
  }

  (way_back, rounds) = (stage(labels[1..2 + rng.below(2)], edit rng), overlapping_runs(branches))
  var runs = copy rounds
  for back in plain.runs_of(way_back, 2) {
    for round in rounds {
      runs.extend([round + back + rounds[0], rounds[0] + back + round])
    }
  }

  tree: Tree<Int> = :loop(:concurrent(branches), way_back)
  expect_rediscovered(tree, runs)

  beside: List<List<Int>> = [[labels[0]]]
  mixes = one_way_round(runs, beside) + one_way_round(beside, runs)
  expect_rediscovered(:concurrent([tree, :activity(labels[0])]), mixes)
}

fn expect_rediscovered(tree: Tree<Int>, runs: [List<Int>]) {
  expect tidied(discover(runs, label => label).tree()) == tidied(tree)
}

fn any_branch(labels: [Int], edit rng: Rng) -> Tree<Int> {
  if labels is [only] { return :activity(only) }
  middle = 1 + rng.below(labels.size - 1)
  (first, second) = (stage(labels[..middle], edit rng), stage(labels[middle..], edit rng))
  match rng.below(5) {
    0 => :sequence([first, second])
    1 | 2 => :loop(first, second)
    else => :loop(:sequence([first, second]), :skip)
  }
}

// Each of a stage's activities can both begin and end it.
fn stage(labels: [Int], edit rng: Rng) -> Tree<Int> {
  if labels is [only] { return :activity(only) }
  children: List<Tree<Int>> = [:activity(labels[0]), stage(labels[1..], edit rng)]
  if rng.below(2) == 0 { :choice(children) } else { :concurrent(children) }
}

// Enough runs to show that the branches overlap freely. Each run of a branch comes both before and
// after the other branches, and each of its activities comes just before each of theirs.
fn overlapping_runs(branches: [Tree<Int>]) -> List<List<Int>> {
  var runs: List<List<Int>> = [[]]
  for branch in branches {
    own = plain.runs_of(branch, 2 * plain.leaves_of(branch).size).keys()
    runs = one_way_round(runs, own) + one_way_round(own, runs)
  }

  runs
}

fn one_way_round(firsts: [List<Int>], seconds: [List<Int>]) -> List<List<Int>> {
  var runs = firsts.map(first => first + seconds[0]) + seconds.map(second => firsts[0] + second)
  for (first, i) in one_place_each(firsts) {
    for (second, j) in one_place_each(seconds) {
      runs.push(second[..j] + first[..=i] + second[j..] + first[i + 1..])
    }
  }

  runs
}

// For each activity, a run that has it and its position there.
fn one_place_each(runs: [List<Int>]) -> List<(List<Int>, Int)> {
  var places = Map<Int, (List<Int>, Int)>()
  for run in runs {
    for at, label in run { places[label] = (copy run, at) }
  }

  places.values()
}

// Merges nested operators of one kind, and sorts the children whose order means nothing.
fn tidied(tree: Tree<Int>) -> Tree<Int> {
  match tree {
    :skip | :activity(_) => tree
    :sequence(all) => :sequence(all.map(tidied)
      .flat_map(child => if child is :sequence(own) { own } else { [child] }))
    :choice(all) => :choice(sorted(all.map(tidied)
      .flat_map(child => if child is :choice(own) { own } else { [child] })))
    :concurrent(all) => :concurrent(
      sorted(all.map(tidied)
        .flat_map(child => if child is :concurrent(own) { own } else { [child] }))
    )
    :loop(body, way_back) => :loop(tidied(body), tidied(way_back))
  }
}

fn sorted(trees: [Tree<Int>]) -> List<Tree<Int>> { trees.sorted_by(tree => "{tree}") }
