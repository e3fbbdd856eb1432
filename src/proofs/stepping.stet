// Why `after` is right, for each operator in turn.

part of stepping

// The right operand of a sequence or a loop can only begin if the left one can be skipped.
spec fn is_rest_behind(first: Process, second: Process, activity: Int, rest: Process?) -> Bool {
  if first.is_optional() { is_rest(second, activity, rest) } else { rest is none }
}

proof fn sequence_rest(
  first: Process,
  second: Process,
  activity: Int,
  left: Process?,
  right: Process?,
) {
  require is_rest(first, activity, left), is_rest_behind(first, second, activity, right)
  claim every trace: List<Int> {
    if trace.size > 0 and trace[0] == activity {
      join(:sequence, first, second).allows(trace)
        == (goes_on(followed_by(left, second), trace[1..]) or goes_on(right, trace[1..]))
    }
  } by {
    optional_allows_empty(first)
  }
}

proof fn concurrent_rest(
  first: Process,
  second: Process,
  activity: Int,
  left: Process?,
  right: Process?,
) {
  require is_rest(first, activity, left), is_rest(second, activity, right)
  claim every trace: List<Int> {
    if trace.size > 0 and trace[0] == activity {
      join(:concurrent, first, second).allows(trace)
        == (goes_on(beside(left, second), trace[1..])
          or (right is some(rest) and join(:concurrent, first, rest).allows(trace[1..])))
    }
  } by {
    begins_in_either(first, second, left, right, trace)
  }
}

proof fn begins_in_either(
  first: Process,
  second: Process,
  left: Process?,
  right: Process?,
  trace: List<Int>,
) {
  require trace.size > 0, is_rest(first, trace[0], left), is_rest(second, trace[0], right)
  claim join(:concurrent, first, second).allows(trace)
    == (goes_on(beside(left, second), trace[1..])
      or (right is some(rest) and join(:concurrent, first, rest).allows(trace[1..])))

  prove every a: List<Int> {
    every b: List<Int> {
      if interleaves(trace[1..], a, b) {
        interleaves(trace, [trace[0]] + a, b) and interleaves(trace, a, [trace[0]] + b)
      }
    }
  }
}

proof fn loop_rest(
  body: Process,
  way_back: Process,
  activity: Int,
  left: Process?,
  right: Process?,
) {
  require is_rest(body, activity, left), is_rest_behind(body, way_back, activity, right)

  spec whole = join(:loop, body, way_back)
  claim every trace: List<Int> {
    if trace.size > 0 and trace[0] == activity {
      whole.allows(trace)
        == (goes_on(followed_by(left, later_turns(whole, way_back)), trace[1..])
          or goes_on(followed_by(right, whole), trace[1..]))
    }
  } by {
    optional_allows_empty(body)
    loop_begins(body, way_back, trace)
  }
}

// A loop's first activity is in its body, or else on the way back from an empty turn.
proof fn loop_begins(body: Process, way_back: Process, trace: List<Int>) {
  require trace.size > 0

  spec whole = join(:loop, body, way_back)
  spec later = later_turns(whole, way_back)
  spec is_in_body = any at in 1..=trace.size {
    body.allows(trace[..at]) and later.allows(trace[at..])
  }

  spec is_on_way_back = body.allows([])
    and any at in 1..=trace.size { way_back.allows(trace[..at]) and whole.allows(trace[at..]) }
  claim whole.allows(trace) == (is_in_body or is_on_way_back)

  prove trace[..0] == [] and trace[..trace.size] == trace and later.allows(trace[trace.size..])
  prove every again in 1..=trace.size {
    every at in 0..=again {
      if way_back.allows(trace[at..again]) and whole.allows(trace[again..]) {
        later.allows(trace[at..])
      }
    }
  } by {
    sequence_allows(way_back, whole, trace[at..], again - at)
  }

  prove every at in 1..=trace.size {
    if body.allows(trace[..at]) and later.allows(trace[at..]) { whole.allows(trace) }
  } by {
    prove every size in 0..=trace.size - at {
      if way_back.allows(trace[at..][..size]) and whole.allows(trace[at..][size..]) {
        whole.allows(trace)
      }
    } by {
      loop_allows(body, way_back, trace, at, at + size)
    }
  }
}

pub proof fn begins_as_its_runs_do(process: Process, trace: List<Int>) {
  claim if 0 < trace.size <= max_events and process.allows(trace) { can_begin(process, trace[0]) }
  decreases process.node_count()

  if 0 < trace.size <= max_events and process is :branch(branch) {
    (left, right) = (branch.left, branch.right)
    optional_allows_empty(left)
    prove every part: List<Int> {
      if part.size > 0 and left.allows(part) { can_begin(left, part[0]) }
    } by {
      begins_as_its_runs_do(left, part)
    }

    prove every part: List<Int> {
      if part.size > 0 and right.allows(part) { can_begin(right, part[0]) }
    } by {
      begins_as_its_runs_do(right, part)
    }
  }
}

// Why `between_turns` may forget the rest of a turn.
proof fn turn_adds_nothing(body: Process, rest: Process) {
  spec later = later_turns(join(:loop, body, :skip), :skip)

  require rest.is_optional(), has_nonempty_runs_of(body, rest)

  claim every trace: List<Int> {
    join(:sequence, rest, later).allows(trace) == join(:sequence, :skip, later).allows(trace)
  } by {
    optional_allows_empty(rest)
    skip_adds_nothing(:sequence, join(:loop, body, :skip))

    // What's left of the turn can be read as a whole turn of its own.
    prove every at in 1..=trace.size {
      if body.allows(trace[..at]) and later.allows(trace[at..]) { later.allows(trace) }
    } by {
      if at < trace.size { loop_allows(body, :skip, trace, at, at) }
    }
  }
}
