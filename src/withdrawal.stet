// Takes an activity out of a process, along with every run that has it.

import ./process { Operator, Process, join }
import ./tree { spelled }

// Why an activity can't be withdrawn.
pub type CannotWithdraw<Label: Owned> =
  // The model doesn't have it.
  | unknown(Label)
  // Every trace that the model accepts has it, so no run of the new model could ever finish.
  | required(Label)

// Returns the process of the runs that don't have the activity, or none if they all do.
// allow(deep-input): the miner has already recursed as deep as the process goes.
pub fn without(process: Process, activity: Int) -> Process? {
  if not process.may_have(activity) { return process }

  // A leaf that may have the activity is that activity.
  :branch(branch) = process else return none

  (left, right) = (without(branch.left, activity), without(branch.right, activity))
  match branch.operator {
    :sequence | :concurrent => both(branch.operator, try left, try right)
    :choice => {
      first = left else return right
      join(:choice, first, right else return first)
    }
    :loop => join(:loop, try left, right else return left)
  }
}

fn both(operator: Operator, left: Process, right: Process) -> Process {
  if left is :skip { right } else if right is :skip { left } else { join(operator, left, right) }
}

pub CannotWithdraw<Label: Owned + Shown> is Shown {
  fn text(self) -> Text {
    match self {
      :unknown(label) => "can't withdraw {spelled("{label}")}, since the model doesn't have it"
      :required(label) =>
        "can't withdraw {spelled("{label}")}, since every trace that the model accepts has it"
    }
  }
}
