// Finds an activity to run beside all the others. In a small log, one that can happen at any time
// hasn't been seen next to each of them, so it hides their structure and leaves no cut of its own.

import ./cuts
import ./follows { Follows, Node }
import ./logs { Activity, Log }
import ./placement { Placement }

// Trying an activity means reading the whole log again, so only the likeliest few are tried. The
// model replays the log either way.
pub const max_activities_tried = 8

// A node whose removal lets the rest be cut, or else one that every trace has once.
// A guest is never taken from its host, and a host keeps what it relies on. That leaves out what
// every trace has once, which a loop would let the model drop or repeat.
pub fn stray_node(log: Log, follows: Follows, census: Census) -> Node? {
  candidates = most_connected_first(follows)
  placement = Placement.of(log, follows)
  for node in candidates.first_items(max_activities_tried) {
    stray = follows.activities[node]
    if placement.has_host_for(node) { continue }
    if not census.once_in_every_trace.has(stray) and placement.relies_on(log, follows, node) {
      continue
    }

    rest = logs.projected(log, activity => activity != stray)
    if cuts.find(rest, Follows.of(rest)) is not none { return node }
  }

  candidates.first_where(node => {
    census.once_in_every_trace.has(follows.activities[node]) and not placement.has_host_for(node)
  })
}

// An activity that has no fixed place has more neighbors than those that do.
pub fn most_connected_first(follows: Follows) -> List<Node> {
  var degree = follows.nodes().map(node => Int(follows.is_start[node]) + Int(follows.is_end[node]))
  for (from, to) in follows.edges {
    degree[from] += 1
    degree[to] += 1
  }

  follows.nodes().sorted_by(node => -degree[node])
}

// How many events each of a log's activities has, and which have just one in every trace.
pub data Census { events: Map<Activity, Int>, once_in_every_trace: Set<Activity> }

// An activity keeps pace if its first event is in the first trace, its second in the second, and so
// on. That tells in one reading whether every trace has it once.
data Count { events: Int = 0, keeps_pace: Bool = true }

pub fn Census.of(log: Log) -> Census {
  var counts = Map<Activity, Count>(), traces_read = 0
  for trace in log {
    for activity in trace {
      edit count = counts.get_or_insert(activity, Count {})
      if count.events != traces_read { count.keeps_pace = false }
      count.events += 1
    }

    traces_read += 1
  }

  var census = Census { events: Map(), once_in_every_trace: Set() }
  for activity, count in counts {
    census.events[activity] = count.events
    if count.keeps_pace and count.events == log.size { census.once_in_every_trace.add(activity) }
  }

  census
}
