// Takes an activity out of a process, along with every run that has it.

part proofs/withdrawal

import ./process {
  Operator, Process, interleaves, interleaving_has, join, max_events, run_has_no_other,
}
import ./quoting { printed }
import ./stepping { goes_on }
import ./tidy

// Why an activity can't be withdrawn.
pub type CannotWithdraw<Label: Owned> =
  // The model doesn't have it.
  | unknown(Label)
  // Every trace that the model accepts has it, so no run of the new model could ever finish.
  | required(Label)

// Whether `rest` allows just those runs of `process` that don't have the activity.
pub spec fn is_without(process: Process, activity: Int, rest: Process?) -> Bool {
  every trace: List<Int> {
    goes_on(rest, trace) == (process.allows(trace) and not trace.has(activity))
  }
}

// Returns the process of the runs that don't have the activity, or none if they all do.
// allow(deep-input): the miner has already recursed as deep as the process goes.
pub fn without(process: Process, activity: Int) -> Process? {
  claim is_without(process, activity, result)
  claim if result is some(rest) {
    not rest.has(activity) and every other: Int { rest.count_of(other) <= process.count_of(other) }
  }

  if not process.may_have(activity) {
    proof nothing_to_withdraw(process, activity)
    return process
  }

  // A leaf that may have the activity is that activity.
  :branch(branch) = process else return none

  (left, right) = (without(branch.left, activity), without(branch.right, activity))
  proof branch_without(branch.operator, branch.left, branch.right, activity, left, right)
  match branch.operator {
    :sequence | :concurrent => tidy.both(branch.operator, try left, try right)
    :choice => tidy.either(left else return right, right else return left)
    :loop => tidy.looped(try left, right else return left)
  }
}

pub CannotWithdraw<Label: Owned + Shown> is Shown {
  fn text(self) -> Text {
    match self {
      :unknown(label) => "can't withdraw {printed(label)}, since the model doesn't have it"
      :required(label) =>
        "can't withdraw {printed(label)}, since every trace that the model accepts has it"
    }
  }
}
