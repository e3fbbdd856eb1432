// Holds the cuts that the miner finds to the rules in cut_rules.tests, on each kind of log.

import random

import ../src/cuts
import ../src/follows { Follows }
import ./cut_logs
import ./cut_rules { expect_every_rule }
import ./plain_cuts { is_cut }
import ./plain_facts { facts_of }
import ./samples

test "a cut is found just when there is one, and it's of the first kind that fits" (seed: u64) {
  var rng = random.new(seed)
  expect_every_rule(samples.noisy_log(2 + rng.below(8), edit rng))
}

test "a way back is told from the inside of a loop's body" (seed: u64) {
  var rng = random.new(seed)
  expect_every_rule(cut_logs.long_way_back(edit rng))
}

test "what can't be a branch by itself stays with every branch that qualifies" (seed: u64) {
  var rng = random.new(seed)
  for _ in 0..10 { expect_every_rule(cut_logs.few_long_traces(edit rng)) }
}

test "a small log of loops side by side is cut where its traces show" (seed: u64) {
  var rng = random.new(seed)
  for traces in cut_logs.loops_side_by_side(edit rng) { expect_every_rule(traces) }
}

test "a log that lacks one step is still cut where its traces show" (seed: u64) {
  var rng = random.new(seed)
  whole = cut_logs.two_workers(edit rng)
  for traces in cut_logs.one_step_missing(whole) { expect_every_rule(traces) }
}

test "branches are made into a loop just where every round has each of them" (seed: u64) {
  var rng = random.new(seed)
  for traces in cut_logs.rounds_of_work(edit rng) { expect_every_rule(traces) }
}

test "concurrent branches aren't made by guessing which beginning goes with which end" {
  traces: List<List<Int>> = [[1, 2, 3, 4, 1, 3, 2, 4, 3, 1, 4, 2], [3, 4, 1, 2, 1, 2, 3, 4, 3, 4]]
  expect is_cut(facts_of(traces), :concurrent, [1, 2], [3, 4])
  expect is_cut(facts_of(traces), :concurrent, [1, 4], [3, 2])
  expect cuts.find(Set.of(traces), Follows.of(Set.of(traces))) is none
  expect_every_rule(traces)
}
