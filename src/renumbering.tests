import random

import ../tests/plain
import ../tests/samples
import ./miner
import ./tree { tree_of }

test "the leaves are numbered from left to right, and the tree that's shown is the same" (
  seed: u64,
) {
  var rng = random.new(seed)
  log = samples.noisy_log(1 + rng.below(30), edit rng)
  alphabet = Alphabet.of(log)
  mined = miner.mine(Set.of(log.map(trace => alphabet.numbers_of(trace))))
  (process, by_leaf) = in_leaf_order(mined, alphabet)
  expect tree_of(process, by_leaf) == tree_of(mined, alphabet)
  expect by_leaf.labels == plain.leaves_of(tree_of(process, by_leaf))
}
