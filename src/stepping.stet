// Replays a process an activity at a time. The state of a replay is itself a process: the one that
// remains to be done (Brzozowski's derivative). No step guesses, so none has to be taken back.

part proofs/stepping

import ./inclusion { has_nonempty_runs_of, includes_all_runs, includes_nonempty_runs }
import ./process {
  Branch, Operator, Process, interleaves, join, loop_allows, max_events, optional_allows_empty,
  sequence_allows, skip_adds_nothing,
}

pub spec fn goes_on(rest: Process?, trace: [Int]) -> Bool {
  rest is some(process) and process.allows(trace)
}

// Whether `rest` allows exactly what may follow `activity` at the start of `process`.
pub spec fn is_rest(process: Process, activity: Int, rest: Process?) -> Bool {
  every trace: List<Int> {
    if trace.size > 0 and trace[0] == activity {
      process.allows(trace) == goes_on(rest, trace[1..])
    }
  }
}

// Whether each activity of `made` is in one of the other two.
pub spec fn has_no_others(made: Process, first: Process, second: Process) -> Bool {
  every activity: Int {
    if made.has(activity) { first.has(activity) or second.has(activity) }
  }
}

// Returns what remains of a process after an activity, or none if it can't begin with that.
pub fn after(process: Process, activity: Int) -> Process? {
  claim is_rest(process, activity, result)
  claim (result is not none) == can_begin(process, activity)
  claim if result is some(rest) { has_no_others(rest, process, :skip) }

  if not process.may_have(activity) {
    prove is_rest(process, activity, none) by {
      prove every trace: List<Int> {
        if trace.size > 0 and process.allows(trace) { can_begin(process, trace[0]) }
      } by {
        begins_as_its_runs_do(process, trace)
      }
    }

    return none
  }

  // A leaf that may have the activity is that activity.
  :branch(branch) = process else return :skip

  left = after(branch.left, activity)
  right = if is_right_open(branch) { after(branch.right, activity) } else { none }

  match branch.operator {
    :choice => either(left, right)
    :sequence => {
      proof sequence_rest(branch.left, branch.right, activity, left, right)
      either(between_turns(followed_by(left, branch.right)), right)
    }
    :concurrent => {
      proof concurrent_rest(branch.left, branch.right, activity, left, right)
      either(beside(left, branch.right), right.map(rest => join(:concurrent, branch.left, rest)))
    }
    :loop => {
      proof loop_rest(branch.left, branch.right, activity, left, right)
      in_body = left.map(rest => join(:sequence, rest, later_turns(process, branch.right)))
      either(between_turns(in_body), followed_by(right, process))
    }
  }
}

// Whether a branch's first activity can come from its right operand.
fn is_right_open(branch: Branch) -> Bool {
  branch.operator is :choice | :concurrent or branch.left.is_optional()
}

pub spec fn can_begin(process: Process, activity: Int) -> Bool {
  claim if result { process.has(activity) }

  match process {
    :skip => false
    :activity(own) => own == activity
    :branch(branch) => can_begin(branch.left, activity)
      or (is_right_open(branch) and can_begin(branch.right, activity))
  }
}

// Adds the activities that `after` would take.
pub fn add_first_activities(process: Process, edit found: List<Int>) {
  claim every activity: Int {
    found.has(activity) == ((old found).has(activity) or can_begin(process, activity))
  }

  match process {
    :skip => {}
    :activity(own) => found.push(own)
    :branch(branch) => {
      add_first_activities(branch.left, edit found)
      if is_right_open(branch) { add_first_activities(branch.right, edit found) }
    }
  }
}

fn followed_by(take rest: Process?, next: Process) -> Process? { join(:sequence, try rest, next) }

fn beside(take rest: Process?, other: Process) -> Process? { join(:concurrent, try rest, other) }

// What may come after a loop's body: nothing, or the way back and then the whole loop again.
fn later_turns(whole: Process, way_back: Process) -> Process {
  join(:choice, :skip, join(:sequence, way_back, whole))
}

// In a loop with a silent way back, a turn that could end here adds nothing if a new turn could do
// all that's left of it. Forgetting it keeps each loop around this one from having two readings.
fn between_turns(take rest: Process?) -> Process? {
  claim (result is none) == (old rest is none)
  claim every trace: List<Int> { goes_on(result, trace) == goes_on(old rest, trace) }
  claim if result is some(made) and old rest is some(given) { has_no_others(made, given, :skip) }

  if rest is some(:branch(branch))
      and branch.operator == :sequence
      and branch.left.is_optional()
      and repeated_body(branch.right) is some(body)
      and includes_nonempty_runs(body, branch.left) {
    proof turn_adds_nothing(body, branch.left)

    // The skip keeps this a sequence, like the readings that are still in a turn, so that `merged`
    // can fold them together. Alone, the later turns are a choice, which `union` would take apart.
    return join(:sequence, :skip, branch.right)
  }

  rest
}

// The body of a loop with a silent way back, if the process is that loop's later turns.
fn repeated_body(process: Process) -> read Process? {
  claim if result is some(body) { process == later_turns(join(:loop, body, :skip), :skip) }

  :branch(Branch { operator: :choice, left: :skip, right: again, .. }) = process else return none
  :branch(Branch { operator: :sequence, left: :skip, right: whole, .. }) = again else return none
  :branch(Branch { operator: :loop, left: body, right: :skip, .. }) = whole else return none
  body
}

fn either(take first: Process?, take second: Process?) -> Process? {
  claim (result is none) == (old first is none and old second is none)
  claim every trace: List<Int> {
    goes_on(result, trace) == (goes_on(old first, trace) or goes_on(old second, trace))
  }

  known = first else return second
  more = second else return known
  union(known, more)
}

spec fn is_union(both: Process, first: Process, second: Process) -> Bool {
  every trace: List<Int> {
    both.allows(trace) == (first.allows(trace) or second.allows(trace))
  }
}

// An event in a loop may either go on with a turn or begin the next. This keeps the runs of both
// readings, but drops an earlier one that the new one includes, and merges those that differ in one
// operand. Otherwise their number could double with each event.
// allow(deep-input): it only goes as deep as the process, whose depth follows the mined tree's.
fn union(known: Process, more: Process) -> Process {
  claim is_union(result, known, more) and has_no_others(result, known, more)
  claim terminates
  decreases (more.node_count(), 1, 0)

  if more is :branch(branch) and branch.operator == :choice {
    return union(union(known, branch.left), branch.right)
  }

  merged(known, more) else join(:choice, known, more)
}

// Folds `more` into an alternative of `known` that it includes, or that differs from it in one
// operand at most.
fn merged(known: Process, more: Process) -> Process? {
  claim if result is some(both) {
    is_union(both, known, more) and has_no_others(both, known, more)
  }

  decreases (more.node_count(), 0, known.node_count())

  if known == more { return known }
  if includes_all_runs(more, known) { return more }
  :branch(a) = known else return none
  if a.operator == :choice {
    if merged(a.right, more) is some(right) { return join(:choice, a.left, right) }
    return join(:choice, try merged(a.left, more), a.right)
  }

  :branch(b) = more else return none
  if a.operator != b.operator or a.operator == :loop { return none }
  if a.right == b.right { return join(a.operator, union(a.left, b.left), a.right) }
  if a.left == b.left { return join(a.operator, a.left, union(a.right, b.right)) }
  none
}
