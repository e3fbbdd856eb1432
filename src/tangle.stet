// A shortcut for the fallbacks, which changes no tree. A log is tangled if its graph shows that it
// has no cut, and that taking out any activity that `stray_node` tries would leave none. Its stray
// is then the busiest activity that every trace has once, and the log needn't be read to find it.

import graph { Graph }

import ./follows { Follows, Node }
import ./logs { Activity, Log }
import ./strays { Census, max_activities_tried, most_connected_first }

// The nodes that `stray_node` would give one after another, for as long as what's left is tangled.
// That can be most of a log's activities, and this needn't build its graph again for each.
pub fn tangled_strays(log: Log, follows: Follows, census: Census) -> List<Node> {
  // Most logs have none, and needn't be copied.
  if census.once_in_every_trace.is_empty() or next_stray(follows, census) is none { return [] }

  var found = List<Node>(), rest = Remainder { traces: log.keys(), follows }
  for _ in 0..census.once_in_every_trace.size {
    node = next_stray(rest.follows, census) else break
    found.push(follows.node_of(rest.follows.activities[node]))
    rest.take_out(node)
  }

  found
}

// Unlike `stray_node`, this needn't ask about hosts. A guest overlaps with its host as concurrent
// branches do, and in a tangled log no two groups of activities overlap like that.
fn next_stray(follows: Follows, census: Census) -> Node? {
  candidates = most_connected_first(follows)
  tried = candidates.first_items(max_activities_tried)
  if not is_tangled(follows, census.events, tried) { return none }

  // That fallback comes before any stray.
  if follows.always_restarts() { return none }
  candidates.first_where(node => census.once_in_every_trace.has(follows.activities[node]))
}

// What's left of a log's traces, and their graph.
data Remainder { traces: List<List<Activity>>, follows: Follows }

// Takes out an activity that each trace has once, and joins up its neighbors there.
fn Remainder.take_out(edit self, node: Node) {
  gone = @follows.activities[node]
  remove_node(edit @follows, node)
  for edit trace in @traces {
    at = trace.find(gone) else panic("a trace lacks the activity")
    _ = trace.remove(at)
    before = trace.get(at - 1).map(activity => @follows.node_of(activity))
    after = trace.get(at).map(activity => @follows.node_of(activity))
    match (before, after) {
      (some(from), some(to)) => _ = @follows.edges.add((from, to))
      (none, some(first)) => @follows.is_start[first] = true
      (some(last), none) => @follows.is_end[last] = true
      (none, none) => {}
    }
  }
}

// The node's edges go with it, and each later node moves down by one.
fn remove_node(edit follows: Follows, node: Node) {
  _ = follows.activities.remove(node)
  _ = follows.is_start.remove(node)
  _ = follows.is_end.remove(node)
  var edges = Set<(Node, Node)>()
  edges.reserve(follows.edges.size)
  for (from, to) in follows.edges {
    if from != node and to != node { edges.add((from - Int(from > node), to - Int(to > node))) }
  }

  follows.edges = edges
}

// Whether the log surely has no cut, as it is or without any one of the nodes. A "no" only means
// that the log has to be read to find out. No activity may have more events than `events` says.
//
// Without a node, the others keep their edges, starts and ends. Its sources only gain edges to its
// targets, and these may begin or end traces where it did.
fn is_tangled(follows: Follows, events: Map<Activity, Int>, nodes: [Node]) -> Bool {
  forward = follows.graph()
  if may_overlap(forward, follows.activities.map(activity => events[activity]), nodes) {
    return false
  }

  backward = forward.reversed()

  // Leaving them all out at once is quicker, and is usually enough.
  holds_without(follows, forward, backward, nodes)
    or nodes.all(node => holds_without(follows, forward, backward, [node]))
}

// Each node of the smallest concurrent branch has an edge to every node outside it, which is at
// least half of them. A node gains no more edges than the one that's gone had, and never has more
// edges than events.
fn may_overlap(forward: Graph, events: [Int], gone: [Node]) -> Bool {
  left = forward.node_count - 1
  most_edges = List.filled_by(forward.node_count, node => {
    gained = gone.map(other => if other == node { 0 } else { forward.successors(other).size })
    min(events[node], forward.successors(node).size + (gained.max() else 0))
  })

  busy = most_edges.filter(edges => 2 * edges >= left)
  busy.any(edges => edges >= left - busy.size)
}

// Whether paths that avoid some nodes rule out a choice, a sequence and a loop.
fn holds_without(follows: Follows, forward: Graph, backward: Graph, gone: [Node]) -> Bool {
  root = follows.nodes().first_where(node => not gone.has(node)) else return false
  if reached(forward, [root], gone).has(false) or reached(backward, [root], gone).has(false) {
    return false
  }

  // A way back is only entered from an end, and only left for a start.
  (starts, ends) = (follows.starts(), follows.ends())
  after_start = reached(forward, starts, gone + with_heirs(backward, ends, gone))
  if not after_start.has(false) { return true }
  before_end = reached(backward, ends, gone + with_heirs(forward, starts, gone))
  follows.nodes().all(node => after_start[node] or before_end[node])
}

// The starts, and the nodes that may take over from those that are gone. With the edges reversed,
// it's the same for the ends.
fn with_heirs(edges: Graph, starts: [Node], gone: [Node]) -> List<Node> {
  starts + gone
    .filter(node => starts.has(node))
    .flat_map(node => edges.successors(node).map(to => Int(to)))
}

// Which nodes are on a path from `from` that goes no further than any of the `stops`.
fn reached(edges: Graph, from: [Node], stops: [Node]) -> List<Bool> {
  var is_stop = List.filled(edges.node_count, false)
  for node in stops { is_stop[node] = true }

  // allow(slow-guard): checking `from` costs less than the search.
  edges.reached_along(from, (node, _) => not is_stop[node])
}
