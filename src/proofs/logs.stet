// Why splitting a log loses no trace.

part of logs

// Whether each half still has every trace that it had earlier.
spec fn Halves.grew_from(self, earlier: Halves) -> Bool {
  (every trace in earlier.left { @left.has(trace) })
    and every trace in earlier.right { @right.has(trace) }
}

proof fn still_account_for(
  halves: Halves,
  earlier: Halves,
  operator: Operator,
  traces: [List<Int>],
) {
  require halves.grew_from(earlier), every trace in traces { earlier.account_for(operator, trace) }
  claim every trace in traces { halves.account_for(operator, trace) }
}

proof fn projections_interleave(trace: [Int], on_left: Set<Int>) {
  claim interleaves(
    trace,
    trace.filter(activity => on_left.has(activity)),
    trace.filter(activity => not on_left.has(activity)),
  )

  if trace.size > 0 { projections_interleave(trace[1..], on_left) }
}

// Whether the halves take a loop through the trace as far as a turn that begins at `start`.
spec fn Halves.account_up_to(self, trace: [Int], start: Int) -> Bool {
  0 <= start <= trace.size and every body: Process {
    every way_back: Process {
      if replays(body, @left)
          and replays(way_back, @right)
          and join(:loop, body, way_back).allows(trace[start..]) {
        join(:loop, body, way_back).allows(trace)
      }
    }
  }
}

proof fn next_turn(halves: Halves, trace: [Int], start: Int, end: Int, again: Int) {
  require 0 <= start <= end <= again <= trace.size, halves.account_up_to(trace, start)
  require halves.left.has(trace[start..end]), halves.right.has(trace[end..again])
  claim halves.account_up_to(trace, again)
}

proof fn last_turn(halves: Halves, trace: [Int], start: Int) {
  require halves.account_up_to(trace, start), halves.left.has(trace[start..])
  claim halves.account_for(:loop, trace)
}

pub proof fn events_have_weight(log: Log) {
  claim every activity: Int {
    if occurs(log, activity) { weight(log) > 0 }
  }
}
