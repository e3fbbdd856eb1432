// The inductive miner. It splits a log, mines each part in the same way, and joins the results.

import ./logs { Log, replays }
import ./process { Process, join, optional_allows_empty }

// allow(may-not-terminate): each split leaves fewer activities, or else shorter traces, in every part.
pub fn mine(log: Log) -> Process {
  claim replays(result, log)

  if log.all(trace => trace.is_empty()) { return :skip }
  if log.has([]) { return optional(mine(without_empty_trace(log))) }
  if log.all(trace => trace.size == 1) { return any_of(log.map(trace => trace[0])) }

  // The permissive loop: any activity, any number of times.
  var activities = Set<Int>()
  for trace in log { activities.extend(trace) }
  turns = logs.split_turns(log, activities, activities)
  join(:loop, mine(turns.left), mine(turns.right))
}

fn without_empty_trace(log: Log) -> Log {
  var rest = copy log
  _ = rest.swap_remove([])
  rest
}

fn optional(take process: Process) -> Process {
  proof optional_allows_empty(process)
  if process.is_optional() { process } else { join(:choice, process, :skip) }
}

// allow(deep-input): each call halves the list.
fn any_of(activities: [Int]) -> Process {
  require activities.size > 0
  claim every activity in activities { result.allows([activity]) }
  claim terminates

  if activities is [only] { return :activity(only) }
  middle = activities.size / 2
  join(:choice, any_of(activities[..middle]), any_of(activities[middle..]))
}
