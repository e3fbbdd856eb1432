// Why `without` keeps just the runs that don't have the activity, for each operator in turn.

part of withdrawal

proof fn nothing_to_withdraw(process: Process, activity: Int) {
  require not process.has(activity)
  claim is_without(process, activity, process)

  prove every trace: List<Int> {
    if process.allows(trace) { not trace.has(activity) }
  } by {
    run_has_no_other(process, trace, activity)
  }
}

// Whether a branch allows the trace, where either operand may have no runs left.
spec fn rests_allow(operator: Operator, left: Process?, right: Process?, trace: [Int]) -> Bool {
  if left is some(first) and right is some(second) {
    return join(operator, first, second).allows(trace)
  }

  match operator {
    :sequence | :concurrent => false
    :choice => goes_on(left, trace) or goes_on(right, trace)
    :loop => goes_on(left, trace)
  }
}

proof fn branch_without(
  operator: Operator,
  first: Process,
  second: Process,
  activity: Int,
  left: Process?,
  right: Process?,
) {
  require is_without(first, activity, left), is_without(second, activity, right)
  claim every trace: List<Int> {
    rests_allow(operator, left, right, trace)
      == (join(operator, first, second).allows(trace) and not trace.has(activity))
  } by {
    match operator {
      :choice => {}
      :sequence => sequence_without(first, second, activity, left, right, trace)
      :concurrent => concurrent_without(first, second, activity, left, right, trace)
      :loop => loop_without(first, second, activity, left, right, trace)
    }
  }
}

proof fn sequence_without(
  first: Process,
  second: Process,
  activity: Int,
  left: Process?,
  right: Process?,
  trace: List<Int>,
) {
  require trace.size <= max_events
  require is_without(first, activity, left), is_without(second, activity, right)
  claim rests_allow(:sequence, left, right, trace)
    == (join(:sequence, first, second).allows(trace) and not trace.has(activity))
}

proof fn concurrent_without(
  first: Process,
  second: Process,
  activity: Int,
  left: Process?,
  right: Process?,
  trace: List<Int>,
) {
  require is_without(first, activity, left), is_without(second, activity, right)
  claim rests_allow(:concurrent, left, right, trace)
    == (join(:concurrent, first, second).allows(trace) and not trace.has(activity))

  prove every a: List<Int> {
    every b: List<Int> {
      if interleaves(trace, a, b) { trace.has(activity) == (a.has(activity) or b.has(activity)) }
    }
  } by {
    interleaving_has(trace, a, b, activity)
  }
}

proof fn loop_without(
  body: Process,
  way_back: Process,
  activity: Int,
  left: Process?,
  right: Process?,
  trace: List<Int>,
) {
  spec whole = join(:loop, body, way_back)

  require trace.size <= max_events
  require is_without(body, activity, left), is_without(way_back, activity, right)

  claim rests_allow(:loop, left, right, trace) == (whole.allows(trace) and not trace.has(activity))

  decreases trace.size

  prove every again in 1..=trace.size {
    every at in 0..=again {
      (goes_on(left, trace[..at])
          and goes_on(right, trace[at..again])
          and rests_allow(:loop, left, right, trace[again..]))
        == (body.allows(trace[..at])
          and way_back.allows(trace[at..again])
          and whole.allows(trace[again..])
          and not trace.has(activity))
    }
  } by {
    loop_without(body, way_back, activity, left, right, trace[again..])
  }
}
