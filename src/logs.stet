// Splits a log into the logs of an operator's operands. Each split is proved to lose no trace,
// whichever activities it's given, so a poor choice of them can never cost the model a trace.

part proofs/logs, proofs/sides

import ./process { Operator, Process, interleaves, join, loop_allows }

// The miner knows an activity by its number, which is the same in every part of a log.
pub type Activity = Int

// How often a trace was seen makes no difference to the model, so a log has each one once.
pub type Log = Set<List<Activity>>

pub data Halves { left: Log = Set(), right: Log = Set() }

pub spec fn replays(process: Process, log: Log) -> Bool {
  every trace in log { process.allows(trace) }
}

pub spec fn occurs(log: Log, activity: Int) -> Bool {
  any trace in log { trace.has(activity) }
}

// Whether `to` comes directly after `from` somewhere in the trace.
pub spec fn is_step(trace: [Int], from: Int, to: Int) -> Bool {
  any at in 1..trace.size { trace[at - 1] == from and trace[at] == to }
}

pub spec fn has_step(log: Log, from: Int, to: Int) -> Bool {
  any trace in log { is_step(trace, from, to) }
}

// The number of events, and of steps between them. Every split makes its halves lighter, which is
// why mining ends.
pub spec fn weight(log: Log) -> Int {
  claim result >= 0

  log.keys().sum(trace => weight_of(trace))
}

spec fn weight_of(trace: [Int]) -> Int { max(2 * trace.size - 1, 0) }

pub spec fn Halves.weight(self) -> Int { weight(@left) + weight(@right) }

// Whether a trace may step from one part to another. A concurrent node and a loop sort a trace's
// events one by one, but a sequence only cuts it once, and a choice leaves it whole.
pub table may_cross(operator: Operator, is_forward: Bool) -> Bool {
  :choice              | _ => false
  :sequence            | _ => is_forward
  :concurrent or :loop | _ => true
}

// Whether any two processes that replay the halves are joined into one that allows the trace.
pub spec fn Halves.account_for(self, operator: Operator, trace: [Int]) -> Bool {
  every left: Process {
    every right: Process {
      if replays(left, @left) and replays(right, @right) {
        join(operator, left, right).allows(trace)
      }
    }
  }
}

pub spec fn Halves.only_step_as(self, log: Log) -> Bool {
  every from: Int {
    every to: Int {
      if has_step(@left, from, to) or has_step(@right, from, to) { has_step(log, from, to) }
    }
  }
}

// Whether the log only steps between the given activities and the others as the operator lets it.
pub spec fn is_divided(log: Log, operator: Operator, on_left: Set<Int>) -> Bool {
  every from: Int {
    every to: Int {
      if has_step(log, from, to) and on_left.has(from) != on_left.has(to) {
        may_cross(operator, on_left.has(from))
      }
    }
  }
}

// Splits a log between an operator's left operand, which has the given activities, and its right.
pub fn split(take log: Log, operator: Operator, on_left: Set<Int>) -> Halves {
  claim every trace in old log { result.account_for(operator, trace) }

  // Each activity goes to its own side, and to no other.
  claim if is_divided(old log, operator, on_left) {
    every activity: Int {
      occurs(result.left, activity) == (occurs(old log, activity) and on_left.has(activity))
        and occurs(result.right, activity)
          == (occurs(old log, activity) and not on_left.has(activity))
    }
  }

  // The halves of a choice or a sequence have no new steps, so the same cut can divide them again.
  claim if operator is :choice | :sequence { result.only_step_as(old log) }
  claim result.weight() <= weight(old log)

  traces = log.into_list()
  var halves = Halves {}
  for at, trace in traces {
    invariant every done in traces[..at] { halves.account_for(operator, done) }
    invariant halves.weight() <= traces[..at].sum(done => weight_of(done))
    invariant if operator is :choice | :sequence { halves.only_step_as(old log) }
    invariant if is_divided(old log, operator, on_left) {
      every activity: Int {
        is_done = any done in traces[..at] { done.has(activity) }
        occurs(halves.left, activity) == (is_done and on_left.has(activity))
          and occurs(halves.right, activity) == (is_done and not on_left.has(activity))
      }
    }

    prove (old log).has(trace)
    prove if is_divided(old log, operator, on_left) {
      keeps_to_sides(trace, operator, on_left)
    } by {
      prove every next in 1..trace.size { has_step(old log, trace[next - 1], trace[next]) }
    }

    spec earlier = halves
    halves.add(operator, trace, on_left)
    proof still_account_for(halves, earlier, operator, traces[..at])
  }

  halves
}

fn Halves.add(edit self, operator: Operator, trace: [Int], on_left: Set<Int>) {
  claim @account_for(operator, trace) and @grew_from(old self)
  claim if keeps_to_sides(trace, operator, on_left) { @sorts(old self, trace, on_left) }
  claim if operator is :choice | :sequence { @only_adds_steps_of(old self, trace) }
  claim @weight() <= (old self).weight() + weight_of(trace)

  match operator {
    :choice => @add_choice(trace, on_left)
    :sequence => @add_sequence(trace, on_left)
    :concurrent => @add_concurrent(trace, on_left)
    :loop => @add_loop(trace, on_left)
  }
}

fn Halves.add_choice(edit self, trace: [Int], on_left: Set<Int>) {
  claim @account_for(:choice, trace)
    and @grew_from(old self)
    and @only_adds_steps_of(old self, trace)
  claim if keeps_to_sides(trace, :choice, on_left) { @sorts(old self, trace, on_left) }
  claim @weight() <= (old self).weight() + weight_of(trace)

  proof stays_on_its_side(trace, :choice, on_left, 0)
  if trace.first() is some(first) and on_left.has(first) {
    add_trace(edit @left, trace)
  } else {
    add_trace(edit @right, trace)
  }
}

fn Halves.add_sequence(edit self, trace: [Int], on_left: Set<Int>) {
  claim @account_for(:sequence, trace)
    and @grew_from(old self)
    and @only_adds_steps_of(old self, trace)
  claim if keeps_to_sides(trace, :sequence, on_left) { @sorts(old self, trace, on_left) }
  claim @weight() <= (old self).weight() + weight_of(trace)

  at = run_end(trace, 0, activity => on_left.has(activity))
  proof stays_on_its_side(trace, :sequence, on_left, at)
  add_trace(edit @left, trace[..at])
  add_trace(edit @right, trace[at..])
}

fn Halves.add_concurrent(edit self, trace: [Int], on_left: Set<Int>) {
  claim @account_for(:concurrent, trace)
    and @grew_from(old self)
    and @sorts(old self, trace, on_left)
  claim @weight() <= (old self).weight() + weight_of(trace)

  proof projections_interleave(trace, on_left)
  add_trace(edit @left, trace.filter(activity => on_left.has(activity)))
  add_trace(edit @right, trace.filter(activity => not on_left.has(activity)))
}

fn Halves.add_loop(edit self, trace: [Int], on_left: Set<Int>) {
  claim @account_for(:loop, trace) and @grew_from(old self) and @sorts(old self, trace, on_left)
  claim @weight() <= (old self).weight() + weight_of(trace)

  var start: Size = 0
  loop {
    invariant start <= trace.size and @grew_from(old self) and @account_up_to(trace, start)
    invariant @sorts(old self, trace[..start], on_left)
    invariant @weight() <= (old self).weight() + weight_of(trace[..start])
    decreases trace.size - start

    end = run_end(trace, start, activity => on_left.has(activity))
    again = run_end(trace, end, activity => not on_left.has(activity))
    add_trace(edit @left, trace[start..end])
    if end == trace.size {
      proof last_turn(self, trace, start)
      return
    }

    add_trace(edit @right, trace[end..again])
    proof next_turn(self, trace, start, end, again)
    start = again
  }
}

// What's left of the log's traces with only some of their activities. That may be nothing.
pub fn projected(log: Log, is_kept: fn(Int) -> Bool) -> Log {
  Set.of(log.map(trace => trace.filter(is_kept)))
}

// Whether a new turn begins somewhere in the trace.
pub spec fn has_turns(trace: [Int], lasts: Set<Int>, firsts: Set<Int>) -> Bool {
  any at in 1..trace.size { lasts.has(trace[at - 1]) and firsts.has(trace[at]) }
}

// Splits a log for a loop whose way back is silent. A new turn begins wherever one of `lasts` is
// directly followed by one of `firsts`.
pub fn split_turns(take log: Log, take lasts: Set<Int>, take firsts: Set<Int>) -> Halves {
  claim every trace in old log { result.account_for(:loop, trace) }
  claim every activity: Int {
    occurs(result.left, activity) == occurs(old log, activity)
      and not occurs(result.right, activity)
  }

  claim if any trace in old log { has_turns(trace, old lasts, old firsts) } {
    result.weight() < weight(old log)
  }

  traces = log.into_list()
  var halves = Halves {}
  for at, trace in traces {
    invariant every done in traces[..at] { halves.account_for(:loop, done) }
    invariant halves.weight() + traces[..at].count(done => has_turns(done, lasts, firsts))
      <= traces[..at].sum(done => weight_of(done))
    invariant every activity: Int {
      occurs(halves.left, activity) == (any done in traces[..at] { done.has(activity) })
        and not occurs(halves.right, activity)
    }

    spec earlier = halves
    halves.add_turns(trace, lasts, firsts)
    proof still_account_for(halves, earlier, :loop, traces[..at])
  }

  halves
}

fn Halves.add_turns(edit self, trace: [Int], lasts: Set<Int>, firsts: Set<Int>) {
  claim @account_for(:loop, trace) and @grew_from(old self) and @puts_on_left(old self, trace)
  claim @weight() <= (old self).weight() + weight_of(trace) - Int(has_turns(trace, lasts, firsts))

  add_trace(edit @right, [])
  var start: Size = 0
  for at in 1..trace.size {
    invariant start <= at
      and start <= trace.size
      and @grew_from(old self)
      and @right.has([])
      and @account_up_to(trace, start)
    invariant @puts_on_left(old self, trace[..start])
    invariant @weight() <= (old self).weight() + weight_of(trace[..start])
    invariant start == 0 or start < min(at, trace.size)
    invariant start > 0 or every done in 1..min(at, trace.size) {
      not (lasts.has(trace[done - 1]) and firsts.has(trace[done]))
    }

    if lasts.has(trace[at - 1]) and firsts.has(trace[at]) {
      add_trace(edit @left, trace[start..at])
      proof next_turn(self, trace, start, at, at)
      start = at
    }
  }

  add_trace(edit @left, trace[start..])
  proof last_turn(self, trace, start)
}

fn add_trace(edit log: Log, trace: [Int]) {
  claim every activity: Int {
    occurs(log, activity) == (occurs(old log, activity) or trace.has(activity))
  }

  claim every from: Int {
    every to: Int {
      has_step(log, from, to) == (has_step(old log, from, to) or is_step(trace, from, to))
    }
  }

  claim weight(log) <= weight(old log) + weight_of(trace)

  log.add(trace)
}

// Returns the position of the first activity from `start` on that doesn't belong.
fn run_end(trace: [Int], start: Size, belongs: fn(Int) -> Bool) -> Size {
  claim if start <= trace.size {
    start <= result <= trace.size
      and (every at in start..result { belongs(trace[at]) })
      and (result == trace.size or not belongs(trace[result]))
  }

  var end = start
  while end < trace.size and belongs(trace[end]) { end += 1 }
  end
}
