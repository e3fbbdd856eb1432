// Looks in a log and its directly-follows graph for the mark of an operator.

import ./concurrent_cut
import ./follows { Follows, Group }
import ./logs { Activity, Log, has_step, may_cross, occurs }
import ./loop_cut
import ./process { Operator }
import ./rework
import ./sequence_cut

// An operator, and the activities of each of its operands.
pub data Cut { operator: Operator, parts: List<List<Activity>> } where parts.size >= 2

// Whether each of the log's activities is in one part, and splitting its traces keeps it there.
pub spec fn fits(log: Log, operator: Operator, parts: [List<Int>]) -> Bool {
  (every part in parts { part.size > 0 })
    and (every activity: Int {
      occurs(log, activity) == any part in parts { part.has(activity) }
    })
    and every i, own in parts {
      every j, other in parts {
        every from in own {
          every to in other {
            i == j or (from != to and (may_cross(operator, i < j) or not has_step(log, from, to)))
          }
        }
      }
    }
}

pub fn find(log: Log, follows: Follows) -> Cut? {
  claim every described: Log {
    if follows.describes(described) and result is some(cut) {
      fits(described, cut.operator, cut.parts)
    }
  }

  cut_of(follows, :choice, alternatives(follows))
    else cut_of(follows, :sequence, sequence_cut.stages(follows))
    else overlapping_cut(log, follows)
    else cut_of(follows, :loop, loop_cut.parts(follows, loop_cut.ways_back(follows).join([])))
}

// Branches that overlap are concurrent, unless they all keep to the rounds of one loop.
fn overlapping_cut(log: Log, follows: Follows) -> Cut? {
  (operator, groups) = rework.regrouped(log, follows, concurrent_cut.branches(log, follows))
  cut_of(follows, operator, groups)
}

// Makes a cut of some groups of nodes, if they fit. So what proposes them needs no proof.
pub fn cut_of(follows: Follows, operator: Operator, groups: [Group]) -> Cut? {
  claim every log: Log {
    if follows.describes(log) and result is some(cut) { fits(log, cut.operator, cut.parts) }
  }

  if groups.size < 2 or groups.any(group => group.is_empty()) { return none }
  group_of = try places(follows.activities.size, groups)
  for (from, to) in follows.edges {
    (here, there) = (group_of[from], group_of[to])
    if here != there and not may_cross(operator, here < there) { return none }
  }

  Cut { operator, parts: groups.map(nodes => follows.activities_at(nodes)) }
}

// The group that each node is in, or none unless each is in just one.
fn places(node_count: Size, groups: [Group]) -> List<Int>? {
  claim if result is some(group_of) {
    group_of.size == node_count
      and (every node, at in group_of { 0 <= at < groups.size and groups[at].has(node) })
      and every at, group in groups {
        every node in group { 0 <= node < node_count and group_of[node] == at }
      }
  }

  var group_of = List.filled(node_count, -1)
  for at, group in groups {
    for node in group { group_of[node] = at }
  }

  is_each_placed = every node, at in group_of { at >= 0 }
  is_none_shared = every at, group in groups { group.all(node => group_of.get(node) == at) }
  if is_each_placed and is_none_shared { group_of } else { none }
}

// No edge joins two alternatives of a choice.
fn alternatives(follows: Follows) -> List<Group> {
  follows.graph().connected_components().to_lists()
}
