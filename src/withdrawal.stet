// Takes an activity out of a process, along with every run that has it.

part proofs/withdrawal

import ./miner
import ./process {
  Operator, Process, interleaves, interleaving_has, join, run_has_no_other, skip_adds_nothing,
}
import ./stepping { goes_on }
import ./tree { spelled }

// Why an activity can't be withdrawn.
pub type CannotWithdraw<Label: Owned> =
  // The model doesn't have it.
  | unknown(Label)
  // Every trace that the model accepts has it, so no run of the new model could ever finish.
  | required(Label)

// Whether `rest` allows just those runs of `process` that don't have the activity.
pub spec fn is_without(process: Process, activity: Int, rest: Process?) -> Bool {
  every trace: List<Int> {
    goes_on(rest, trace) == (process.allows(trace) and not trace.has(activity))
  }
}

// Returns the process of the runs that don't have the activity, or none if they all do.
// allow(deep-input): the miner has already recursed as deep as the process goes.
pub fn without(process: Process, activity: Int) -> Process? {
  claim is_without(process, activity, result)
  claim if result is some(rest) {
    not rest.has(activity) and every other: Int { rest.count_of(other) <= process.count_of(other) }
  }

  if not process.may_have(activity) {
    proof nothing_to_withdraw(process, activity)
    return process
  }

  // A leaf that may have the activity is that activity.
  :branch(branch) = process else return none

  (left, right) = (without(branch.left, activity), without(branch.right, activity))
  proof branch_without(branch.operator, branch.left, branch.right, activity, left, right)
  match branch.operator {
    :sequence | :concurrent => both(branch.operator, try left, try right)
    :choice => either(left else return right, right else return left)
    :loop => repeated(try left, right else return left)
  }
}

// Whether `tidy` has the runs and the activities that the plain join of the other two has.
spec fn is_join(tidy: Process, operator: Operator, left: Process, right: Process) -> Bool {
  (every trace: List<Int> {
    tidy.allows(trace) == join(operator, left, right).allows(trace)
  })
    and every activity: Int {
      tidy.count_of(activity) == left.count_of(activity) + right.count_of(activity)
    }
}

fn both(operator: Operator, left: Process, right: Process) -> Process {
  require operator is :sequence | :concurrent
  claim is_join(result, operator, left, right)

  proof skip_adds_nothing(operator, left)
  proof skip_adds_nothing(operator, right)
  if left is :skip { right } else if right is :skip { left } else { join(operator, left, right) }
}

// As in a mined choice, a skip comes last, and only if no other alternative can be empty.
fn either(left: Process, right: Process) -> Process {
  claim is_join(result, :choice, left, right)

  if left is :skip { return miner.optional(right) }
  if right is :skip { return miner.optional(left) }
  choice = join(:choice, unskipped(left), unskipped(right))
  if left.is_optional() or right.is_optional() { miner.optional(choice) } else { choice }
}

// Undoes `miner.optional`.
fn unskipped(process: Process) -> Process {
  if process is :branch(branch) and branch.operator == :choice and branch.right is :skip {
    branch.left
  } else {
    process
  }
}

fn repeated(body: Process, way_back: Process) -> Process {
  claim is_join(result, :loop, body, way_back)

  if body is :skip and way_back is :skip { :skip } else { miner.looped(body, way_back) }
}

pub CannotWithdraw<Label: Owned + Shown> is Shown {
  fn text(self) -> Text {
    match self {
      :unknown(label) => "can't withdraw {spelled("{label}")}, since the model doesn't have it"
      :required(label) =>
        "can't withdraw {spelled("{label}")}, since every trace that the model accepts has it"
    }
  }
}
