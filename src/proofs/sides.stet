// Why splitting a log keeps each activity on one side.

part of logs

spec fn keeps_to_sides(trace: [Int], operator: Operator, on_left: Set<Int>) -> Bool {
  every at in 1..trace.size {
    if on_left.has(trace[at - 1]) != on_left.has(trace[at]) {
      may_cross(operator, on_left.has(trace[at - 1]))
    }
  }
}

// A trace never leaves a side of a choice, or the right side of a sequence.
proof fn stays_on_its_side(trace: [Int], operator: Operator, on_left: Set<Int>, start: Int) {
  require operator is :choice | :sequence, 0 <= start <= trace.size
  claim if start < trace.size
      and keeps_to_sides(trace, operator, on_left)
      and (operator == :choice or not on_left.has(trace[start])) {
    every at in start..trace.size { on_left.has(trace[at]) == on_left.has(trace[start]) }
  }

  decreases trace.size - start

  if start + 1 < trace.size { stays_on_its_side(trace, operator, on_left, start + 1) }
}

// Whether each half has gained just its own side's activities from the trace.
spec fn Halves.sorts(self, earlier: Halves, trace: [Int], on_left: Set<Int>) -> Bool {
  every activity: Int {
    occurs(@left, activity)
        == (occurs(earlier.left, activity) or (trace.has(activity) and on_left.has(activity)))
      and occurs(@right, activity)
        == (occurs(earlier.right, activity) or (trace.has(activity) and not on_left.has(activity)))
  }
}

spec fn Halves.puts_on_left(self, earlier: Halves, trace: [Int]) -> Bool {
  every activity: Int {
    occurs(@left, activity) == (occurs(earlier.left, activity) or trace.has(activity))
      and occurs(@right, activity) == occurs(earlier.right, activity)
  }
}

spec fn Halves.only_adds_steps_of(self, earlier: Halves, trace: [Int]) -> Bool {
  every from: Int {
    every to: Int {
      if has_step(@left, from, to) or has_step(@right, from, to) {
        has_step(earlier.left, from, to)
          or has_step(earlier.right, from, to)
          or is_step(trace, from, to)
      }
    }
  }
}
