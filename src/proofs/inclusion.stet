// Why `includes_nonempty_runs` may go from a process to its operands.

part of inclusion

proof fn skip_comes_first(operator: Operator, rest: Process) {
  require operator != :loop
  claim has_nonempty_runs_of(rest, join(operator, :skip, rest))

  if operator != :choice { skip_adds_nothing(operator, rest) }
}

proof fn operands_include(
  operator: Operator,
  left: Process,
  right: Process,
  own_left: Process,
  own_right: Process,
) {
  require operator is :sequence | :concurrent
  claim if has_all_runs_of(left, own_left) and has_all_runs_of(right, own_right) {
    has_all_runs_of(join(operator, left, right), join(operator, own_left, own_right))
  }
}

proof fn other_is_skipped(operator: Operator, left: Process, right: Process) {
  require operator is :sequence | :concurrent
  claim if right.is_optional() { has_all_runs_of(join(operator, left, right), left) }
  claim if left.is_optional() { has_all_runs_of(join(operator, left, right), right) }

  optional_allows_empty(left)
  skip_adds_nothing(operator, left)
  skip_adds_nothing(operator, right)

  // An optional operand includes a skip, on either side.
  operands_include(operator, left, right, left, :skip)
  operands_include(operator, left, right, :skip, right)
}
