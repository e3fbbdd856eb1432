// The inductive miner. It splits a log, mines each part in the same way, and joins the results.

part proofs/miner

import ./cuts
import ./fallbacks
import ./follows { Follows }
import ./logs { Log, replays }
import ./process { Operator, Process, join, loop_allows, optional_allows_empty }

// allow(may-not-terminate): each split leaves fewer activities, or else shorter traces, in every part.
pub fn mine(log: Log) -> Process {
  claim replays(result, log)

  if log.all(trace => trace.is_empty()) { return :skip }
  if log.has([]) { return optional(mine(without_empty_trace(log))) }
  if log.size == 1 and log.keys() is [[only]] { return :activity(only) }

  follows = Follows.of(log)
  if cuts.find(follows) is some(cut) { return mine_parts(log, cut.operator, cut.parts) }

  match fallbacks.choose(log, follows) {
    :cut(cut) => mine_parts(log, cut.operator, cut.parts)
    :repeat(turns) => {
      halves = logs.split_turns(log, turns.lasts, turns.firsts)
      looped(mine(halves.left), mine(halves.right))
    }
  }
}

// Halving the parts keeps the process shallow, and reads each event once for each halving.
fn mine_parts(log: Log, operator: Operator, parts: [List<Int>]) -> Process {
  claim replays(result, log)

  if parts.size <= 1 { return mine(log) }
  middle = parts.size / 2
  halves = logs.split(log, operator, Set.of(parts[..middle].flat_map(part => part)))
  left = mine_parts(halves.left, operator, parts[..middle])
  right = mine_parts(halves.right, operator, parts[middle..])
  join(operator, left, right)
}

fn without_empty_trace(log: Log) -> Log {
  var rest = copy log
  _ = rest.swap_remove([])
  rest
}

fn optional(take process: Process) -> Process {
  proof optional_allows_empty(process)
  if process.is_optional() { process } else { join(:choice, process, :skip) }
}

// A body that can already start over at once gains nothing from a silent loop around it.
fn looped(body: Process, way_back: Process) -> Process {
  claim every trace: List<Int> {
    if join(:loop, body, way_back).allows(trace) { result.allows(trace) }
  }

  if way_back == :skip
      and body is :branch(inner)
      and inner.operator == :loop
      and inner.right == :skip {
    prove every trace: List<Int> {
      if join(:loop, body, :skip).allows(trace) { body.allows(trace) }
    } by {
      outer_loop_adds_nothing(inner.left, trace)
    }

    return body
  }

  join(:loop, body, way_back)
}
