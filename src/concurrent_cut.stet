// Finds concurrent branches. Activities of different branches follow each other both ways round,
// and each branch can both begin and end a trace.

import ./follows { Follows }

// Returns the nodes of each branch. There's only one branch if the log has no concurrent split.
pub fn branches(follows: Follows) -> List<List<Int>> {
  var complete = List<List<Int>>(), leftovers = List<Int>()
  for group in take interleaved_groups(follows) {
    if can_begin_and_end(follows, group) { complete.push(group) } else { leftovers.append(group) }
  }

  if complete.is_empty() or can_begin_and_end(follows, leftovers) {
    complete.push(leftovers)
  } else {
    complete[0].append(leftovers)
  }

  complete
}

fn can_begin_and_end(follows: Follows, nodes: [Int]) -> Bool {
  nodes.any(node => follows.is_start[node]) and nodes.any(node => follows.is_end[node])
}

// Groups each node with those that it doesn't follow both ways round. Each test of a pair either
// places a node or finds an edge, so this takes linear time.
fn interleaved_groups(follows: Follows) -> List<List<Int>> {
  var groups = List<List<Int>>(), unplaced = follows.nodes().reversed()
  while unplaced.pop() is some(seed) {
    decreases unplaced.size

    spec total = unplaced.size + 1
    var group: List<Int> = [seed], done = 0
    while group.get(done) is some(node) {
      decreases total - done

      var others = List<Int>()
      for at, other in unplaced {
        invariant group.size >= 1 and group.size + others.size + unplaced.size - at == total

        is_both_ways = follows.edges.has((node, other)) and follows.edges.has((other, node))
        if is_both_ways { others.push(other) } else { group.push(other) }
      }

      unplaced = others
      done += 1
    }

    groups.push(group)
  }

  groups
}
