// Finds concurrent branches. The graph gives groups of activities that follow each other both ways
// round, but a branch also has to begin some trace and end some trace.

import ./follows { Follows, Group, Node }
import ./logs { Log }
import ./placement { Placement, interleaved_groups }

// A position in a list of branches.
pub type BranchIndex = Int

// Returns the nodes of each branch. There's only one branch if the log has no concurrent split.
pub fn branches(log: Log, follows: Follows) -> List<Group> {
  groups = interleaved_groups(follows)
  if not may_split(follows, groups) { return [follows.nodes()] }
  with_leftovers_placed(follows, Placement.among(log, follows, groups).groups)
}

// Joining groups can't make more of them begin or end traces, so a plain loop needs no search.
fn may_split(follows: Follows, groups: [Group]) -> Bool {
  groups.count(group => follows.can_begin(group)) >= 2
    and groups.count(group => follows.can_end(group)) >= 2
}

// The traces don't show where the groups that are still incomplete belong. They make one branch if
// together they can, and otherwise they join the first.
fn with_leftovers_placed(follows: Follows, take groups: List<Group>) -> List<Group> {
  var complete = List<Group>(), leftovers = List<Node>()
  for group in take groups {
    if follows.can_begin_and_end(group) { complete.push(group) } else { leftovers.append(group) }
  }

  if complete.is_empty() or follows.can_begin_and_end(leftovers) {
    complete.push(leftovers)
  } else {
    complete[0].append(leftovers)
  }

  complete
}
