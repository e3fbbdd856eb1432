// The directly-follows graph of a log: which activity was ever seen right after which, and which
// began or ended a trace.

import graph { Graph }

import ./logs { Log }

// A node is a position in `activities`, which are in order.
pub data Follows {
  activities: List<Int>,
  edges: Set<(Int, Int)>,
  is_start: List<Bool>,
  is_end: List<Bool>,
}

pub fn Follows.of(log: Log) -> Follows {
  var starts = Set<Int>(), ends = Set<Int>(), pairs = Set<(Int, Int)>()
  for trace in log {
    if trace.is_empty() { continue }
    starts.add(trace[0])
    ends.add(trace[trace.size - 1])
    for at in 1..trace.size { pairs.add((trace[at - 1], trace[at])) }
  }

  var seen = copy starts
  for (_, next) in pairs { seen.add(next) }
  activities = seen.keys().sorted()

  var nodes = Map<Int, Int>()
  for node, activity in activities { nodes[activity] = node }

  Follows {
    edges: Set.of(pairs.map(((from, to)) => (nodes[from], nodes[to]))),
    is_start: activities.map(activity => starts.has(activity)),
    is_end: activities.map(activity => ends.has(activity)),
    activities,
  }
}

pub fn Follows.nodes(self) -> List<Int> { List.filled_by(@activities.size, node => node) }

pub fn Follows.starts(self) -> List<Int> { @nodes().filter(node => @is_start[node]) }

pub fn Follows.ends(self) -> List<Int> { @nodes().filter(node => @is_end[node]) }

pub fn Follows.graph(self) -> Graph {
  Graph.from_edges(@activities.size, @edges.keys())
    else panic("a log has over 2^30 pairs of activities, which is more than a graph can hold")
}

pub fn Follows.activities_at(self, nodes: [Int]) -> List<Int> {
  nodes.map(node => @activities[node])
}
