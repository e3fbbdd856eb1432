// Splits a log into the logs of an operator's operands. Each split is proved to lose no trace,
// whichever activities it's given, so a poor choice of them can never cost the model a trace.

part proofs/logs

import ./process { Operator, Process, interleaves, join, loop_allows }

// How often a trace was seen makes no difference to the model, so a log has each one once.
pub type Log = Set<List<Int>>

pub data Halves { left: Log = Set(), right: Log = Set() }

pub spec fn replays(process: Process, log: Log) -> Bool {
  every trace in log { process.allows(trace) }
}

pub spec fn occurs(log: Log, activity: Int) -> Bool {
  any trace in log { trace.has(activity) }
}

// Whether `to` comes directly after `from` somewhere in the trace.
pub spec fn is_step(trace: [Int], from: Int, to: Int) -> Bool {
  any at in 1..trace.size { trace[at - 1] == from and trace[at] == to }
}

pub spec fn has_step(log: Log, from: Int, to: Int) -> Bool {
  any trace in log { is_step(trace, from, to) }
}

// Whether a trace may step from one part to another. A concurrent node and a loop sort a trace's
// events one by one, but a sequence only cuts it once, and a choice leaves it whole.
pub table may_cross(operator: Operator, is_forward: Bool) -> Bool {
  :choice              | _ => false
  :sequence            | _ => is_forward
  :concurrent or :loop | _ => true
}

// Whether any two processes that replay the halves are joined into one that allows the trace.
pub spec fn Halves.cover(self, operator: Operator, trace: [Int]) -> Bool {
  every left: Process {
    every right: Process {
      if replays(left, @left) and replays(right, @right) {
        join(operator, left, right).allows(trace)
      }
    }
  }
}

// Splits a log between an operator's left operand, which has the given activities, and its right.
pub fn split(take log: Log, operator: Operator, on_left: Set<Int>) -> Halves {
  claim every trace in old log { result.cover(operator, trace) }

  var halves = Halves {}
  for trace in log {
    match operator {
      :choice => halves.add_choice(trace, on_left)
      :sequence => halves.add_sequence(trace, on_left)
      :concurrent => halves.add_concurrent(trace, on_left)
      :loop => halves.add_loop(trace, on_left)
    }
  }

  halves
}

fn Halves.add_choice(edit self, trace: [Int], on_left: Set<Int>) {
  claim @cover(:choice, trace) and @includes(old self)

  if trace.first() is some(first) and on_left.has(first) {
    @left.add(trace)
  } else {
    @right.add(trace)
  }
}

fn Halves.add_sequence(edit self, trace: [Int], on_left: Set<Int>) {
  claim @cover(:sequence, trace) and @includes(old self)

  at = run_end(trace, 0, activity => on_left.has(activity))
  @left.add(trace[..at])
  @right.add(trace[at..])
}

fn Halves.add_concurrent(edit self, trace: [Int], on_left: Set<Int>) {
  claim @cover(:concurrent, trace) and @includes(old self)

  proof projections_interleave(trace, on_left)
  @left.add(trace.filter(activity => on_left.has(activity)))
  @right.add(trace.filter(activity => not on_left.has(activity)))
}

fn Halves.add_loop(edit self, trace: [Int], on_left: Set<Int>) {
  claim @cover(:loop, trace) and @includes(old self)

  var start: Size = 0
  loop {
    invariant start <= trace.size and @includes(old self) and @cover_up_to(trace, start)
    decreases trace.size - start

    end = run_end(trace, start, activity => on_left.has(activity))
    again = run_end(trace, end, activity => not on_left.has(activity))
    @left.add(trace[start..end])
    if end == trace.size {
      proof last_turn(self, trace, start)
      return
    }

    @right.add(trace[end..again])
    proof next_turn(self, trace, start, end, again)
    start = again
  }
}

// Splits a log for a loop whose way back is silent. A new turn begins wherever one of `lasts` is
// directly followed by one of `firsts`.
pub fn split_turns(take log: Log, take lasts: Set<Int>, take firsts: Set<Int>) -> Halves {
  claim every trace in old log { result.cover(:loop, trace) }

  var halves = Halves {}
  for trace in log { halves.add_turns(trace, lasts, firsts) }
  halves
}

fn Halves.add_turns(edit self, trace: [Int], lasts: Set<Int>, firsts: Set<Int>) {
  claim @cover(:loop, trace) and @includes(old self)

  @right.add([])
  var start: Size = 0
  for at in 1..trace.size {
    invariant start <= at
      and start <= trace.size
      and @includes(old self)
      and @right.has([])
      and @cover_up_to(trace, start)

    if lasts.has(trace[at - 1]) and firsts.has(trace[at]) {
      @left.add(trace[start..at])
      proof next_turn(self, trace, start, at, at)
      start = at
    }
  }

  @left.add(trace[start..])
  proof last_turn(self, trace, start)
}

// Returns the position of the first activity from `start` on that doesn't belong.
fn run_end(trace: [Int], start: Size, belongs: fn(Int) -> Bool) -> Size {
  var end = start
  while end < trace.size and belongs(trace[end]) { end += 1 }
  end
}
