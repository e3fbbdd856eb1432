// What to do with a log that has no cut. The fallbacks go from the most exact to the loosest, and
// each one sets an activity apart or shortens a trace, so that mining comes to an end.

import ./concurrent_cut { Placement }
import ./cuts { Cut }
import ./follows { Follows }
import ./logs { Log, has_step }
import ./tangle

// Trying an activity means reading the whole log again, so only the likeliest few are tried. The
// model replays the log either way.
const max_activities_tried = 8

// How to split a log.
pub type Plan = cut(Cut) | repeat(Turns)

// A loop with a silent way back, whose turns end where one of `lasts` comes just before one of
// `firsts`.
pub data Turns { lasts: Set<Int>, firsts: Set<Int> }

// Whether the plan really divides the log: into parts that share no activity, or into turns.
pub spec fn Plan.fits(self, log: Log) -> Bool {
  match self {
    :cut(cut) => cuts.fits(log, cut.operator, cut.parts)
    :repeat(turns) => any last in turns.lasts {
      any first in turns.firsts { has_step(log, last, first) }
    }
  }
}

// The log mustn't have an empty trace, and it has to have one with two events or more.
pub fn choose(log: Log, follows: Follows) -> Plan {
  require not follows.edges.is_empty()
  claim if follows.describes(log) { result.fits(log) }

  (starts, ends, all) = (follows.starts(), follows.ends(), follows.nodes())
  restarts = restart_count(follows)
  if always_restarts(follows) { return repeat(follows, ends, starts) }

  var strays = tangled_strays(log, follows)
  if strays.is_empty() and stray_node(log, follows) is some(stray) { strays.push(stray) }
  is_stray = Set.of(strays)
  var groups: List<List<Int>> = [all.filter(node => not is_stray.has(node))]
  for stray in strays.reversed() { groups.push([stray]) }
  if cuts.cut_of(follows, :concurrent, groups) is some(cut) { return :cut(cut) }

  if restarts > 0 { return repeat(follows, ends, starts) }
  if follows.edges.any(((_, to)) => follows.is_start[to]) { return repeat(follows, all, starts) }

  // The permissive loop: any activity, any number of times.
  prove follows.edges.has(follows.edges.key_at(0))
  repeat(follows, all, all)
}

fn restart_count(follows: Follows) -> Int {
  follows.edges.count(((from, to)) => follows.is_end[from] and follows.is_start[to])
}

// Every end leads back to every start, which is as sure a mark of a loop as any cut's.
fn always_restarts(follows: Follows) -> Bool {
  restarts = restart_count(follows)
  restarts > 0 and restarts == follows.ends().size * follows.starts().size
}

fn repeat(follows: Follows, lasts: [Int], firsts: [Int]) -> Plan {
  claim every log: Log {
    if follows.describes(log)
        and any (from, to) in follows.edges { lasts.has(from) and firsts.has(to) } {
      result.fits(log)
    }
  }

  :repeat(Turns {
    lasts: Set.of(follows.activities_at(lasts)),
    firsts: Set.of(follows.activities_at(firsts)),
  })
}

// Finds an activity to run beside all the others. In a small log, one that can happen at any time
// hasn't been seen next to each of them, so it hides their structure and leaves no cut of its own.
// A guest is never taken from its host, and a host keeps what it relies on. That leaves out what
// every trace has once, which a loop would let the model drop or repeat.
fn stray_node(log: Log, follows: Follows) -> Int? {
  candidates = most_connected_first(follows)
  placement = Placement.of(log, follows)
  for node in candidates.first_items(max_activities_tried) {
    if placement.has_host_for(node) { continue }
    if placement.relies_on(log, follows, node)
        and not once_in_every_trace(log).has(follows.activities[node]) {
      continue
    }

    rest = logs.projected(log, activity => activity != follows.activities[node])
    if cuts.find(rest, Follows.of(rest)) is not none { return node }
  }

  once = once_in_every_trace(log)
  candidates.first_where(node => {
    once.has(follows.activities[node]) and not placement.has_host_for(node)
  })
}

// The nodes that `stray_node` would give one after another, for as long as what's left is plainly
// tangled. That can be most of a log's activities, and this needn't build its graph again for each.
fn tangled_strays(log: Log, follows: Follows) -> List<Int> {
  var strays = List<Int>()
  events = event_counts(log)
  if not events.values().has(log.size) or busiest_if_tangled(follows, events) is none {
    return strays
  }

  once = once_in_every_trace(log)
  var rest = copy follows, traces = log.keys()
  for _ in 0..once.size {
    candidates = busiest_if_tangled(rest, events) else break
    node = candidates.first_where(node => once.has(rest.activities[node])) else break
    strays.push(follows.node_of(rest.activities[node]))
    rest.remove_single(node, edit traces)
  }

  strays
}

fn busiest_if_tangled(follows: Follows, events: Map<Int, Int>) -> List<Int>? {
  candidates = most_connected_first(follows)
  is_tangled = tangle.is_tangled(follows, events, candidates.first_items(max_activities_tried))
  if is_tangled and not always_restarts(follows) { candidates } else { none }
}

// An activity that has no fixed place has more neighbors than those that do.
fn most_connected_first(follows: Follows) -> List<Int> {
  var degree = follows.nodes().map(node => Int(follows.is_start[node]) + Int(follows.is_end[node]))
  for (from, to) in follows.edges {
    degree[from] += 1
    degree[to] += 1
  }

  follows.nodes().sorted_by(node => -degree[node])
}

fn event_counts(log: Log) -> Map<Int, Int> {
  var counts = Map<Int, Int>()
  for trace in log {
    for activity in trace { counts.increment(activity) }
  }

  counts
}

fn once_in_every_trace(log: Log) -> Set<Int> {
  var traces_with_one = Map<Int, Int>()
  for trace in log {
    var counts = Map<Int, Int>()
    for activity in trace { counts.increment(activity) }
    for activity, count in counts {
      if count == 1 { traces_with_one.increment(activity) }
    }
  }

  Set.of(traces_with_one.filter((_, traces) => traces == log.size).keys())
}
