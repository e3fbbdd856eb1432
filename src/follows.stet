// The directly-follows graph of a log: which activity was ever seen right after which, and which
// began or ended a trace.

import graph { Graph }

import ./logs { Activity, Log, has_step, is_step, occurs }

// A position in one graph's `activities`. The same activity may be another node in another graph.
pub type Node = Int

// Nodes that stay together, such as a stage or a branch, and a position in a list of those.
pub type Group = List<Node>
pub type GroupIndex = Int

// The activities are in order. `is_start` and `is_end` have an item for each node.
pub data Follows {
  activities: List<Activity>,
  edges: Set<(Node, Node)>,
  is_start: List<Bool>,
  is_end: List<Bool>,
}

// Whether the graph has just the log's activities and steps.
pub spec fn Follows.describes(self, log: Log) -> Bool {
  count = @activities.size
  @activities.all_distinct(activity => activity)
    and (every activity: Int { @activities.has(activity) == occurs(log, activity) })
    and (every (from, to) in @edges { 0 <= from < count and 0 <= to < count })
    and every from in 0..count {
      every to in 0..count {
        @edges.has((from, to)) == has_step(log, @activities[from], @activities[to])
      }
    }
}

pub fn Follows.of(log: Log) -> Follows {
  claim result.describes(log)

  var starts = Set<Int>(), ends = Set<Int>()
  for trace in log {
    invariant every first: Int {
      starts.has(first)
        == any done in log { not _rest.has(done) and done.size > 0 and done[0] == first }
    }

    if trace.is_empty() { continue }
    starts.add(trace[0])
    ends.add(trace[trace.size - 1])
  }

  steps = steps_of(log)
  var seen = copy starts
  add_targets(edit seen, steps)
  prove every activity: Int { seen.has(activity) == occurs(log, activity) } by {
    occurs_first_or_next(log, activity)
  }

  activities = seen.keys().sorted()
  prove every (from, to) in steps { activities.has(from) and activities.has(to) } by {
    prove has_step(log, from, to)
    prove occurs(log, from) and occurs(log, to)
  }

  Follows {
    edges: edges_of(steps, activities),
    is_start: activities.map(activity => starts.has(activity)),
    is_end: activities.map(activity => ends.has(activity)),
    activities,
  }
}

fn steps_of(log: Log) -> Set<(Int, Int)> {
  claim every from: Int {
    every to: Int { result.has((from, to)) == has_step(log, from, to) }
  }

  var steps = Set<(Int, Int)>()
  for trace in log {
    invariant every from: Int {
      every to: Int {
        steps.has((from, to)) == any done in log { not _rest.has(done) and is_step(done, from, to) }
      }
    }

    add_steps(edit steps, trace)
  }

  steps
}

fn add_steps(edit steps: Set<(Int, Int)>, trace: [Int]) {
  claim every from: Int {
    every to: Int {
      steps.has((from, to)) == ((old steps).has((from, to)) or is_step(trace, from, to))
    }
  }

  for at in 1..trace.size { steps.add((trace[at - 1], trace[at])) }
}

fn add_targets(edit seen: Set<Int>, steps: Set<(Int, Int)>) {
  claim every activity: Int {
    seen.has(activity)
      == ((old seen).has(activity) or any from: Int { steps.has((from, activity)) })
  }

  for (_, next) in steps { seen.add(next) }
}

proof fn occurs_first_or_next(log: Log, activity: Int) {
  claim occurs(log, activity)
    == ((any trace in log { trace.size > 0 and trace[0] == activity })
      or any from: Int { has_step(log, from, activity) })

  prove every trace in log {
    every at in 1..trace.size {
      if trace[at] == activity { has_step(log, trace[at - 1], activity) }
    }
  }
}

// Puts each activity's position in its place.
fn edges_of(steps: Set<(Int, Int)>, activities: [Int]) -> Set<(Int, Int)> {
  spec has_each_once = activities.all_distinct(activity => activity)
    and every (from, to) in steps { activities.has(from) and activities.has(to) }
  claim if has_each_once {
    every (from, to) in result { 0 <= from < activities.size and 0 <= to < activities.size }
  }

  claim if has_each_once {
    every from in 0..activities.size {
      every to in 0..activities.size {
        result.has((from, to)) == steps.has((activities[from], activities[to]))
      }
    }
  }

  var nodes = Map<Int, Int>()
  for node, activity in activities {
    invariant if has_each_once {
      every done in 0..node { nodes.get(activities[done]) == done }
    }

    nodes[activity] = node
  }

  Set.of(steps.map(((from, to)) => (nodes[from], nodes[to])))
}

pub fn Follows.nodes(self) -> List<Node> {
  claim every node: Int { result.has(node) == (0 <= node < @activities.size) }

  List.filled_by(@activities.size, node => node)
}

pub fn Follows.starts(self) -> List<Node> {
  claim every node in 0..@activities.size { result.has(node) == (@is_start.get(node) == true) }

  @nodes().filter(node => @is_start[node])
}

pub fn Follows.ends(self) -> List<Node> {
  claim every node in 0..@activities.size { result.has(node) == (@is_end.get(node) == true) }

  @nodes().filter(node => @is_end[node])
}

// Whether the node neither begins nor ends any trace.
pub fn Follows.is_inner(self, node: Node) -> Bool { not @is_start[node] and not @is_end[node] }

pub fn Follows.can_begin(self, group: [Node]) -> Bool { group.any(node => @is_start[node]) }

pub fn Follows.can_end(self, group: [Node]) -> Bool { group.any(node => @is_end[node]) }

pub fn Follows.can_begin_and_end(self, group: [Node]) -> Bool {
  @can_begin(group) and @can_end(group)
}

// How many edges lead from an end back to a start.
pub fn Follows.restart_count(self) -> Int {
  @edges.count(((from, to)) => @is_end[from] and @is_start[to])
}

// Every end leads back to every start, which is as sure a mark of a loop as any cut's.
pub fn Follows.always_restarts(self) -> Bool {
  restarts = @restart_count()
  restarts > 0 and restarts == @ends().size * @starts().size
}

pub fn Follows.graph(self) -> Graph {
  Graph.from_edges(@activities.size, @edges.keys())
    else panic("a log has over 2^30 pairs of activities, which is more than a graph can hold")
}

pub fn Follows.activities_at(self, nodes: [Node]) -> List<Activity> {
  nodes.map(node => @activities[node])
}

pub fn Follows.node_of(self, activity: Activity) -> Node {
  @activities.partition_point(other => other < activity)
}

// The group that each node is in. The groups have to cover them all.
pub fn Follows.group_of_each_node(self, groups: [Group]) -> List<GroupIndex> {
  var group_of = List.filled(@activities.size, 0)
  for at, group in groups {
    for node in group { group_of[node] = at }
  }

  group_of
}

// The group that each activity is in, for those that are in one.
pub fn Follows.group_of_each_activity(self, groups: [Group]) -> Map<Activity, GroupIndex> {
  var group_of = Map<Activity, GroupIndex>()
  for at, group in groups {
    for node in group { group_of[@activities[node]] = at }
  }

  group_of
}
