// Tells from their shapes that one process allows all that another does. A "no" may be wrong, and
// only costs a replay some time.

part proofs/inclusion

import ./process { Operator, Process, interleaves, join, optional_allows_empty, skip_adds_nothing }

// Whether `whole` allows each run of `part`, except perhaps the empty one.
pub spec fn has_nonempty_runs_of(whole: Process, part: Process) -> Bool {
  every trace: List<Int> {
    if trace.size > 0 and part.allows(trace) { whole.allows(trace) }
  }
}

pub spec fn has_all_runs_of(whole: Process, part: Process) -> Bool {
  every trace: List<Int> {
    if part.allows(trace) { whole.allows(trace) }
  }
}

// allow(deep-input): it only goes as deep as the processes, whose depth follows the mined tree's.
pub fn includes_all_runs(whole: Process, part: Process) -> Bool {
  claim if result { has_all_runs_of(whole, part) }
  decreases (whole.node_count() + part.node_count(), 1)

  proof optional_allows_empty(whole)
  (whole.is_optional() or not part.is_optional()) and includes_nonempty_runs(whole, part)
}

// The ranges of activities say which way to go, so no pair of nodes is compared twice. Trying one
// way and then another could take exponential time.
// allow(deep-input): it only goes as deep as the processes, whose depth follows the mined tree's.
pub fn includes_nonempty_runs(whole: Process, part: Process) -> Bool {
  claim if result { has_nonempty_runs_of(whole, part) }
  decreases (whole.node_count() + part.node_count(), 0)

  if part.is_idle() { return true }
  if not whole.spans(part) { return false }
  if part == whole { return true }

  // A replay leaves a skip where a first operand is done, and has them before a loop's later turns.
  // The model has no such nodes, so they're peeled off to reach a shape that `whole` can match.
  if part is :branch(own) and own.operator != :loop and own.left is :skip {
    proof skip_comes_first(own.operator, own.right)
    return includes_nonempty_runs(whole, own.right)
  }

  :branch(branch) = whole else return false
  (left, right) = (branch.left, branch.right)
  if part is :branch(own) {
    if own.operator == :choice and left.spans(part) == right.spans(part) {
      return includes_nonempty_runs(whole, own.left) and includes_nonempty_runs(whole, own.right)
    }

    if own.operator == branch.operator
        and own.operator is :sequence | :concurrent
        and left.spans(own.left)
        and right.spans(own.right) {
      return includes_all_runs(right, own.right) and includes_all_runs(left, own.left)
    }
  }

  match branch.operator {
    :choice => includes_nonempty_runs(left, part) or includes_nonempty_runs(right, part)
    :loop => includes_nonempty_runs(left, part)
    :sequence | :concurrent => {
      proof other_is_skipped(branch.operator, left, right)
      if right.spans(part) {
        left.is_optional() and includes_nonempty_runs(right, part)
      } else {
        right.is_optional() and includes_nonempty_runs(left, part)
      }
    }
  }
}
