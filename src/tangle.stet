// Tells from a log's graph alone that it has no cut, and that taking out an activity would leave
// none. A "no" only means that the log has to be read to find out.
//
// Without a node, the others keep their edges, starts and ends. Its sources only gain edges to its
// targets, and these may begin or end traces where it did.

import graph { Graph }

import ./follows { Follows }

// Whether the log surely has no cut, as it is or without any one of the nodes.
pub fn is_tangled(follows: Follows, nodes: [Int]) -> Bool {
  forward = follows.graph()
  if may_overlap(forward) { return false }
  backward = forward.reversed()

  // Leaving them all out at once is quicker, and is usually enough.
  holds_without(follows, forward, backward, nodes)
    or nodes.all(node => holds_without(follows, forward, backward, [node]))
}

// Each node of the smallest concurrent branch has an edge to at least half of the nodes.
fn may_overlap(forward: Graph) -> Bool {
  most = List.filled_by(forward.node_count, node => forward.successors(node).size).max() else 0
  2 * most >= (forward.node_count - 1) / 2
}

// Whether paths that avoid some nodes rule out a choice, a sequence and a loop.
fn holds_without(follows: Follows, forward: Graph, backward: Graph, gone: [Int]) -> Bool {
  root = follows.nodes().first_where(node => not gone.has(node)) else return false
  if reached(forward, [root], gone).has(false) or reached(backward, [root], gone).has(false) {
    return false
  }

  // A way back is only entered from an end, and only left for a start.
  (starts, ends) = (follows.starts(), follows.ends())
  after_start = reached(forward, starts, gone + with_heirs(backward, ends, gone))
  if not after_start.has(false) { return true }
  before_end = reached(backward, ends, gone + with_heirs(forward, starts, gone))
  follows.nodes().all(node => after_start[node] or before_end[node])
}

// The starts, and the nodes that may take over from those that are gone. With the edges reversed,
// it's the same for the ends.
fn with_heirs(edges: Graph, starts: [Int], gone: [Int]) -> List<Int> {
  starts + gone
    .filter(node => starts.has(node))
    .flat_map(node => edges.successors(node).map(to => Int(to)))
}

// Which nodes are on a path from `from` that goes no further than any of the `stops`.
fn reached(edges: Graph, from: [Int], stops: [Int]) -> List<Bool> {
  var is_stop = List.filled(edges.node_count, false)
  for node in stops { is_stop[node] = true }

  // allow(slow-guard): checking `from` costs less than the search.
  edges.reached_along(from, (node, _) => not is_stop[node])
}
