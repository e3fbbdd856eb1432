// The form of a process tree that the miner builds and a replay steps through, and what it means.
// An activity is a number here. Each operator has two operands, and branches are shared, so that a
// step of a replay only copies one path of the tree.

// The most items that a list can hold, and so the longest trace that an `every` covers.
pub const max_events = 1 << 48

pub type Operator = sequence | choice | concurrent | loop

pub type Process = skip | activity(Int) | branch(Frozen<Branch>)

// A loop's body is on the left, and the way back to its start is on the right.
pub type Branch {
  pub readonly operator: Operator,
  pub readonly left: Process,
  pub readonly right: Process,
  is_optional: Bool,
  span: Span,
}
  claim @is_optional == is_optional_pair(@operator, @left.is_optional(), @right.is_optional())
  claim @span == @left.span().joined(@right.span())

Branch is Equal

// The lowest and the highest of a process's activities. If it has none, `low` is above `high`.
data Span { low: Int, high: Int }

fn Span.joined(self, other: Span) -> Span {
  Span { low: min(@low, other.low), high: max(@high, other.high) }
}

// Whether `trace` is a complete run of the process. The package's claims rest on this definition.
pub spec fn Process.allows(self, trace: [Int]) -> Bool {
  decreases (@node_count(), trace.size)

  match self {
    :skip => trace.size == 0
    :activity(activity) => trace.size == 1 and trace[0] == activity
    :branch(branch) => {
      (left, right) = (branch.left, branch.right)
      match branch.operator {
        :choice => left.allows(trace) or right.allows(trace)
        :sequence => any at in 0..=trace.size {
          left.allows(trace[..at]) and right.allows(trace[at..])
        }
        :concurrent => any first: List<Int> {
          any second: List<Int> {
            interleaves(trace, first, second) and left.allows(first) and right.allows(second)
          }
        }
        :loop => left.allows(trace) or any again in 1..=trace.size {
          any at in 0..=again {
            left.allows(trace[..at]) and right.allows(trace[at..again]) and @allows(trace[again..])
          }
        }
      }
    }
  }
}

// Whether `trace` is the other two woven together, each in its own order.
pub spec fn interleaves<T: Exact>(trace: [T], first: [T], second: [T]) -> Bool {
  claim if result { trace.size == first.size + second.size }

  if trace.size == 0 { return first.size == 0 and second.size == 0 }
  (first.size > 0 and first[0] == trace[0] and interleaves(trace[1..], first[1..], second))
    or (second.size > 0 and second[0] == trace[0] and interleaves(trace[1..], first, second[1..]))
}

pub spec fn Process.node_count(self) -> Int {
  claim result >= 1

  if self is :branch(branch) { 1 + branch.left.node_count() + branch.right.node_count() } else { 1 }
}

// How many of the process's leaves are that activity.
pub spec fn Process.count_of(self, activity: Int) -> Int {
  claim result >= 0

  match self {
    :skip => 0
    :activity(own) => Int(own == activity)
    :branch(branch) => branch.left.count_of(activity) + branch.right.count_of(activity)
  }
}

pub spec fn Process.has(self, activity: Int) -> Bool { @count_of(activity) > 0 }

pub fn join(operator: Operator, take left: Process, take right: Process) -> Process {
  is_optional = is_optional_pair(operator, left.is_optional(), right.is_optional())
  span = left.span().joined(right.span())
  :branch(Frozen.of(Branch { operator, left, right, is_optional, span }))
}

fn Process.span(self) -> Span {
  match self {
    :skip => Span { low: Int.max_value(), high: Int.min_value() }
    :activity(own) => Span { low: own, high: own }
    :branch(branch) => branch.span
  }
}

// Rules an activity out without searching for it. It's exact if the process's numbers have no gaps.
pub fn Process.may_have(self, activity: Int) -> Bool {
  claim if @has(activity) { result }

  proof span_has_all(self, activity)
  span = @span()
  span.low <= activity <= span.high
}

// Whether the other's activities all lie in the range of this one's.
pub fn Process.spans(self, other: Process) -> Bool {
  @span().low <= other.span().low and other.span().high <= @span().high
}

// Whether it has no activities.
pub fn Process.is_idle(self) -> Bool {
  claim every trace: List<Int> {
    if result and trace.size > 0 { not @allows(trace) }
  } by {
    if trace.size > 0 {
      span_has_all(self, trace[0])
      if not @has(trace[0]) { run_has_no_other(self, trace, trace[0]) }
    }
  }

  @span().low > @span().high
}

proof fn span_has_all(process: Process, activity: Int) {
  claim if process.has(activity) { process.span().low <= activity <= process.span().high }

  if process is :branch(branch) {
    span_has_all(branch.left, activity)
    span_has_all(branch.right, activity)
  }
}

// Whether the process can finish without any activity.
pub fn Process.is_optional(self) -> Bool {
  match self {
    :skip => true
    :activity(_) => false
    :branch(branch) => branch.is_optional
  }
}

table is_optional_pair(operator: Operator, left: Bool, right: Bool) -> Bool {
  :choice                  | _ | _ => left or right
  :sequence or :concurrent | _ | _ => left and right
  :loop                    | _ | _ => left
}

pub proof fn optional_allows_empty(process: Process) {
  claim process.is_optional() == process.allows([])

  if process is :branch(branch) {
    optional_allows_empty(branch.left)
    optional_allows_empty(branch.right)
  }
}

// Returns one of the shortest complete runs. Every process has one, which is why none can deadlock.
pub fn Process.shortest_run(self) -> List<Int> {
  claim @allows(result)
  claim every activity in result { @has(activity) }
  claim every trace: List<Int> {
    if @allows(trace) { result.size <= trace.size }
  }

  branch = match self {
    :skip => return []
    :activity(activity) => return [activity]
    :branch(branch) => branch
  }

  left = branch.left.shortest_run()
  if branch.operator == :loop { return left }
  right = branch.right.shortest_run()
  if branch.operator == :choice {
    return if left.size <= right.size { left } else { right }
  }

  proof in_turn_interleaves(left, right)
  prove (left + right)[..left.size] == left and (left + right)[left.size..] == right
  left + right
}

proof fn in_turn_interleaves(first: [Int], second: [Int]) {
  claim interleaves(first + second, first, second)
}

pub proof fn interleaving_has(trace: [Int], first: [Int], second: [Int], activity: Int) {
  require interleaves(trace, first, second)
  claim trace.has(activity) == (first.has(activity) or second.has(activity))

  if trace.size > 0 {
    if first.size > 0 and first[0] == trace[0] and interleaves(trace[1..], first[1..], second) {
      interleaving_has(trace[1..], first[1..], second, activity)
    } else {
      interleaving_has(trace[1..], first, second[1..], activity)
    }
  }
}

// A run has none but the process's own activities.
pub proof fn run_has_no_other(process: Process, trace: [Int], activity: Int) {
  require not process.has(activity)
  claim if process.allows(trace) { not trace.has(activity) }
  decreases (process.node_count(), trace.size)

  if process is :branch(branch) {
    (left, right) = (branch.left, branch.right)
    run_has_no_other(left, trace, activity)
    run_has_no_other(right, trace, activity)
    match branch.operator {
      :choice => {}
      :sequence => {
        prove every at in 0..=trace.size {
          if left.allows(trace[..at]) and right.allows(trace[at..]) { not trace.has(activity) }
        } by {
          run_has_no_other(left, trace[..at], activity)
          run_has_no_other(right, trace[at..], activity)
        }
      }
      :concurrent => {
        prove every a: List<Int> {
          every b: List<Int> {
            if interleaves(trace, a, b) and left.allows(a) and right.allows(b) {
              not trace.has(activity)
            }
          }
        } by {
          run_has_no_other(left, a, activity)
          run_has_no_other(right, b, activity)
          interleaving_has(trace, a, b, activity)
        }
      }
      :loop => {
        prove every again in 1..=trace.size {
          every at in 0..=again {
            if left.allows(trace[..at])
                and right.allows(trace[at..again])
                and process.allows(trace[again..]) {
              not trace.has(activity)
            }
          }
        } by {
          run_has_no_other(left, trace[..at], activity)
          run_has_no_other(right, trace[at..again], activity)
          run_has_no_other(process, trace[again..], activity)
        }
      }
    }
  }
}

pub proof fn sequence_allows(first: Process, second: Process, trace: [Int], at: Int) {
  require 0 <= at <= trace.size, first.allows(trace[..at]), second.allows(trace[at..])
  claim join(:sequence, first, second).allows(trace)
}

pub proof fn loop_allows(body: Process, way_back: Process, trace: [Int], at: Int, again: Int) {
  spec whole = join(:loop, body, way_back)

  require 0 <= at <= again <= trace.size
  require body.allows(trace[..at]), way_back.allows(trace[at..again]), whole.allows(trace[again..])

  claim whole.allows(trace)
}

pub proof fn skip_adds_nothing(operator: Operator, process: Process) {
  require operator is :sequence | :concurrent
  claim every trace: List<Int> {
    join(operator, process, :skip).allows(trace) == process.allows(trace)
      and join(operator, :skip, process).allows(trace) == process.allows(trace)
  } by {
    woven_with_nothing(trace)
  }
}

pub proof fn woven_with_nothing<T: Key + Owned>(trace: [T]) {
  claim every other: List<T> {
    interleaves(trace, other, []) == (other == trace)
      and interleaves(trace, [], other) == (other == trace)
  }
}
