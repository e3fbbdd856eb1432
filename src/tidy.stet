// Joins processes without adding a node that does nothing. The miner and a withdrawal both build
// with these, so their trees are tidy in the same way.

part proofs/tidy

import ./process { Operator, Process, join, loop_allows, optional_allows_empty, skip_adds_nothing }

// Whether `made` has the runs and the activities that the plain join of the other two has.
pub spec fn is_join(made: Process, operator: Operator, left: Process, right: Process) -> Bool {
  (every trace: List<Int> {
    made.allows(trace) == join(operator, left, right).allows(trace)
  })
    and every activity: Int {
      made.count_of(activity) == left.count_of(activity) + right.count_of(activity)
    }
}

pub fn both(operator: Operator, left: Process, right: Process) -> Process {
  require operator is :sequence | :concurrent
  claim is_join(result, operator, left, right)

  proof skip_adds_nothing(operator, left)
  proof skip_adds_nothing(operator, right)
  if left is :skip { right } else if right is :skip { left } else { join(operator, left, right) }
}

// A choice has one skip at most, which comes last, and none if another alternative can be empty.
pub fn either(left: Process, right: Process) -> Process {
  claim is_join(result, :choice, left, right)

  if left is :skip { return optional(right) }
  if right is :skip { return optional(left) }
  choice = join(:choice, unskipped(left), unskipped(right))
  if left.is_optional() or right.is_optional() { optional(choice) } else { choice }
}

// The skip is always the right operand of the outermost choice, which is where `unskipped` looks.
pub fn optional(take process: Process) -> Process {
  proof optional_allows_empty(process)
  if process.is_optional() { process } else { join(:choice, process, :skip) }
}

// Undoes `optional`.
fn unskipped(process: Process) -> Process {
  if process is :branch(branch) and branch.operator == :choice and branch.right is :skip {
    branch.left
  } else {
    process
  }
}

// A body that can already start over at once gains nothing from a silent loop around it, and nor
// does a skip.
pub fn looped(body: Process, way_back: Process) -> Process {
  claim is_join(result, :loop, body, way_back)

  if body is :skip and way_back is :skip { return :skip }
  if way_back == :skip
      and body is :branch(inner)
      and inner.operator == :loop
      and inner.right == :skip {
    prove every trace: List<Int> {
      if join(:loop, body, :skip).allows(trace) { body.allows(trace) }
    } by {
      outer_loop_adds_nothing(inner.left, trace)
    }

    return body
  }

  join(:loop, body, way_back)
}
