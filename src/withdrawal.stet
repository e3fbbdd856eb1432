// Takes an activity out of a process, along with every run that has it.

import ./miner
import ./process { Operator, Process, join }
import ./tree { spelled }

// Why an activity can't be withdrawn.
pub type CannotWithdraw<Label: Owned> =
  // The model doesn't have it.
  | unknown(Label)
  // Every trace that the model accepts has it, so no run of the new model could ever finish.
  | required(Label)

// Returns the process of the runs that don't have the activity, or none if they all do.
// allow(deep-input): the miner has already recursed as deep as the process goes.
pub fn without(process: Process, activity: Int) -> Process? {
  if not process.may_have(activity) { return process }

  // A leaf that may have the activity is that activity.
  :branch(branch) = process else return none

  (left, right) = (without(branch.left, activity), without(branch.right, activity))
  match branch.operator {
    :sequence | :concurrent => both(branch.operator, try left, try right)
    :choice => either(left else return right, right else return left)
    :loop => repeated(try left, right else return left)
  }
}

fn both(operator: Operator, left: Process, right: Process) -> Process {
  if left is :skip { right } else if right is :skip { left } else { join(operator, left, right) }
}

// As in a mined choice, a skip comes last, and only if no other alternative can be empty.
fn either(left: Process, right: Process) -> Process {
  if left is :skip { return miner.optional(right) }
  if right is :skip { return miner.optional(left) }
  choice = join(:choice, unskipped(left), unskipped(right))
  if left.is_optional() or right.is_optional() { miner.optional(choice) } else { choice }
}

// Undoes `miner.optional`.
fn unskipped(process: Process) -> Process {
  if process is :branch(branch) and branch.operator == :choice and branch.right is :skip {
    branch.left
  } else {
    process
  }
}

fn repeated(body: Process, way_back: Process) -> Process {
  if body is :skip and way_back is :skip { :skip } else { miner.looped(body, way_back) }
}

pub CannotWithdraw<Label: Owned + Shown> is Shown {
  fn text(self) -> Text {
    match self {
      :unknown(label) => "can't withdraw {spelled("{label}")}, since the model doesn't have it"
      :required(label) =>
        "can't withdraw {spelled("{label}")}, since every trace that the model accepts has it"
    }
  }
}
