// The inductive miner. It splits a log, mines each part in the same way, and joins the results.

import ./cuts { Cut, fits }
import ./fallbacks { Plan }
import ./follows { Follows }
import ./logs { Halves, Log, has_step, is_divided, occurs, replays, weight }
import ./process { Operator, Process, join }
import ./tidy

// Whether the process has each of the log's activities once, and no others.
pub spec fn has_each_once(process: Process, log: Log) -> Bool {
  every activity: Int { process.count_of(activity) == Int(occurs(log, activity)) }
}

// Each log and plan is used up before its parts are mined. A deep tree would otherwise hold a copy
// of them for every level.
// allow(deep-input): it goes as deep as the tree that it makes, and the spec sets no limit on that.
pub fn mine(take log: Log) -> Process {
  claim replays(result, old log)
  claim has_each_once(result, old log)
  claim terminates
  decreases (weight(log), if log.has([]) { 2 } else { 1 })

  if log.all(trace => trace.is_empty()) { return :skip }
  if log.swap_remove([]) { return tidy.optional(mine(log)) }
  if log.size == 1 and log.keys() is [[only]] { return :activity(only) }

  match take plan_for(log) {
    :cut(cut) => {
      Cut { operator, parts } = take cut
      mine_parts(Divided { log, operator, parts })
    }
    :repeat(turns) => {
      prove any trace in log { logs.has_turns(trace, turns.lasts, turns.firsts) }
      Halves { left, right } = take logs.split_turns(log, take turns.lasts, take turns.firsts)
      tidy.looped(mine(left), mine(right))
    }
  }
}

fn plan_for(log: Log) -> Plan {
  claim result.fits(log)

  follows = Follows.of(log)
  if cuts.find(log, follows) is some(cut) { :cut(cut) } else { fallbacks.choose(log, follows) }
}

// A log, and the parts that it's still to be split into.
type Divided { log: Log, operator: Operator, parts: List<List<Int>> }
  claim fits(@log, @operator, @parts)

// Halving the parts keeps the process shallow, and reads each event once for each halving.
fn mine_parts(take divided: Divided) -> Process {
  claim replays(result, (old divided).log)
  claim has_each_once(result, (old divided).log)
  decreases (weight(divided.log), if divided.parts.size <= 1 { 3 } else { 0 })

  operator = divided.operator
  if divided.parts.size <= 1 { return mine(divided.into_log()) }
  (left, right) = take divided.halved()
  join(operator, mine_parts(left), mine_parts(right))
}

// Drops the parts, which would otherwise be kept while the log is mined.
fn Divided.into_log(take self) -> Log { take @log }

fn Divided.halved(take self) -> (Divided, Divided) {
  require @parts.size >= 2

  spec whole = old @log
  claim result.0.operator == old @operator and result.1.operator == old @operator
  claim every trace in whole {
    Halves { left: result.0.log, right: result.1.log }.account_for(old @operator, trace)
  }

  claim weight(result.0.log) < weight(whole) and weight(result.1.log) < weight(whole) by {
    prove occurs(result.0.log, result.0.parts[0][0]) and occurs(result.1.log, result.1.parts[0][0])
    logs.events_have_weight(result.0.log)
    logs.events_have_weight(result.1.log)
  }

  claim every activity: Int {
    Int(occurs(result.0.log, activity)) + Int(occurs(result.1.log, activity))
      == Int(occurs(whole, activity))
  }

  Divided { log, operator, parts } = take self
  var first = parts
  second = first.split_off(first.size / 2)
  prove fits(log, operator, first + second)

  on_left = Set.of(first.flat_map(part => part))
  prove every activity: Int {
    on_left.has(activity) == any part in first { part.has(activity) }
  }

  prove every activity: Int {
    (occurs(log, activity) and not on_left.has(activity))
      == any part in second { part.has(activity) }
  }

  prove is_divided(log, operator, on_left)
  Halves { left, right } = take logs.split(log, operator, on_left)
  (Divided { log: left, operator, parts: first }, Divided { log: right, operator, parts: second })
}
