// Tells from a log's graph that it has no cut, and that taking out an activity would leave none.
// A "no" only means that the log has to be read to find out.
//
// Without a node, the others keep their edges, starts and ends. Its sources only gain edges to its
// targets, and these may begin or end traces where it did.

import graph { Graph }

import ./follows { Follows }

// Whether the log surely has no cut, as it is or without any one of the nodes. `events` says how
// many each activity has.
pub fn is_tangled(follows: Follows, events: Map<Int, Int>, nodes: [Int]) -> Bool {
  forward = follows.graph()
  if may_overlap(forward, follows.activities.map(activity => events[activity]), nodes) {
    return false
  }

  backward = forward.reversed()

  // Leaving them all out at once is quicker, and is usually enough.
  holds_without(follows, forward, backward, nodes)
    or nodes.all(node => holds_without(follows, forward, backward, [node]))
}

// Each node of the smallest concurrent branch has an edge to every node outside it, which is at
// least half of them. A node gains no more edges than the one that's gone had, and never has more
// edges than events.
fn may_overlap(forward: Graph, events: [Int], gone: [Int]) -> Bool {
  left = forward.node_count - 1
  most_edges = List.filled_by(forward.node_count, node => {
    gained = gone.map(other => if other == node { 0 } else { forward.successors(other).size })
    min(events[node], forward.successors(node).size + (gained.max() else 0))
  })

  busy = most_edges.filter(edges => 2 * edges >= left)
  busy.any(edges => edges >= left - busy.size)
}

// Whether paths that avoid some nodes rule out a choice, a sequence and a loop.
fn holds_without(follows: Follows, forward: Graph, backward: Graph, gone: [Int]) -> Bool {
  root = follows.nodes().first_where(node => not gone.has(node)) else return false
  if reached(forward, [root], gone).has(false) or reached(backward, [root], gone).has(false) {
    return false
  }

  // A way back is only entered from an end, and only left for a start.
  (starts, ends) = (follows.starts(), follows.ends())
  after_start = reached(forward, starts, gone + with_heirs(backward, ends, gone))
  if not after_start.has(false) { return true }
  before_end = reached(backward, ends, gone + with_heirs(forward, starts, gone))
  follows.nodes().all(node => after_start[node] or before_end[node])
}

// The starts, and the nodes that may take over from those that are gone. With the edges reversed,
// it's the same for the ends.
fn with_heirs(edges: Graph, starts: [Int], gone: [Int]) -> List<Int> {
  starts + gone
    .filter(node => starts.has(node))
    .flat_map(node => edges.successors(node).map(to => Int(to)))
}

// Which nodes are on a path from `from` that goes no further than any of the `stops`.
fn reached(edges: Graph, from: [Int], stops: [Int]) -> List<Bool> {
  var is_stop = List.filled(edges.node_count, false)
  for node in stops { is_stop[node] = true }

  // allow(slow-guard): checking `from` costs less than the search.
  edges.reached_along(from, (node, _) => not is_stop[node])
}
