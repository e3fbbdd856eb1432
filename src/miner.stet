// The inductive miner. It splits a log, mines each part in the same way, and joins the results.

part proofs/miner

import ./cuts { Cut }
import ./fallbacks { Plan }
import ./follows { Follows }
import ./logs { Halves, Log, replays }
import ./process { Operator, Process, join, loop_allows, optional_allows_empty }

// Each log and plan is used up before its parts are mined. A deep tree would otherwise hold a copy
// of them for every level.
// allow(may-not-terminate): each split leaves fewer activities, or else shorter traces, in every part.
pub fn mine(take log: Log) -> Process {
  claim replays(result, old log)

  if log.all(trace => trace.is_empty()) { return :skip }
  if log.swap_remove([]) { return optional(mine(log)) }
  if log.size == 1 and log.keys() is [[only]] { return :activity(only) }

  match take plan_for(log) {
    :cut(cut) => {
      Cut { operator, parts } = take cut
      mine_parts(log, operator, parts)
    }
    :repeat(turns) => {
      Halves { left, right } = take logs.split_turns(log, take turns.lasts, take turns.firsts)
      looped(mine(left), mine(right))
    }
  }
}

fn plan_for(log: Log) -> Plan {
  claim result.fits(log)

  follows = Follows.of(log)
  if cuts.find(follows) is some(cut) { :cut(cut) } else { fallbacks.choose(log, follows) }
}

// Halving the parts keeps the process shallow, and reads each event once for each halving.
fn mine_parts(take log: Log, operator: Operator, take parts: List<List<Int>>) -> Process {
  claim replays(result, old log)

  if parts.size <= 1 {
    drop(parts)
    return mine(log)
  }

  second = parts.split_off(parts.size / 2)
  Halves { left, right } = take logs.split(log, operator, Set.of(parts.flat_map(part => part)))
  join(operator, mine_parts(left, operator, parts), mine_parts(right, operator, second))
}

fn optional(take process: Process) -> Process {
  proof optional_allows_empty(process)
  if process.is_optional() { process } else { join(:choice, process, :skip) }
}

// A body that can already start over at once gains nothing from a silent loop around it.
fn looped(body: Process, way_back: Process) -> Process {
  claim every trace: List<Int> {
    if join(:loop, body, way_back).allows(trace) { result.allows(trace) }
  }

  if way_back == :skip
      and body is :branch(inner)
      and inner.operator == :loop
      and inner.right == :skip {
    prove every trace: List<Int> {
      if join(:loop, body, :skip).allows(trace) { body.allows(trace) }
    } by {
      outer_loop_adds_nothing(inner.left, trace)
    }

    return body
  }

  join(:loop, body, way_back)
}
