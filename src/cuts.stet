// Looks in a log and its directly-follows graph for the mark of an operator.

import graph { UnionFind }

import ./concurrent_cut
import ./follows { Follows }
import ./logs { Log, has_step, may_cross, occurs }
import ./process { Operator }
import ./sequence_cut

// An operator, and the activities of each of its operands.
pub data Cut { operator: Operator, parts: List<List<Int>> } where parts.size >= 2

// Whether each of the log's activities is in one part, and splitting its traces keeps it there.
pub spec fn fits(log: Log, operator: Operator, parts: [List<Int>]) -> Bool {
  (every part in parts { part.size > 0 })
    and (every activity: Int {
      occurs(log, activity) == any part in parts { part.has(activity) }
    })
    and every i, own in parts {
      every j, other in parts {
        every from in own {
          every to in other {
            i == j or (from != to and (may_cross(operator, i < j) or not has_step(log, from, to)))
          }
        }
      }
    }
}

pub fn find(log: Log, follows: Follows) -> Cut? {
  claim every described: Log {
    if follows.describes(described) and result is some(cut) {
      fits(described, cut.operator, cut.parts)
    }
  }

  cut_of(follows, :choice, alternatives(follows))
    else cut_of(follows, :sequence, sequence_cut.stages(follows))
    else cut_of(follows, :concurrent, concurrent_cut.branches(log, follows))
    else cut_of(follows, :loop, body_and_way_back(follows))
}

// Makes a cut of some groups of nodes, if they fit. So what proposes them needs no proof.
pub fn cut_of(follows: Follows, operator: Operator, groups: [List<Int>]) -> Cut? {
  claim every log: Log {
    if follows.describes(log) and result is some(cut) { fits(log, cut.operator, cut.parts) }
  }

  if groups.size < 2 or groups.any(group => group.is_empty()) { return none }
  group_of = try places(follows.activities.size, groups)
  for (from, to) in follows.edges {
    (here, there) = (group_of[from], group_of[to])
    if here != there and not may_cross(operator, here < there) { return none }
  }

  Cut { operator, parts: groups.map(nodes => follows.activities_at(nodes)) }
}

// The group that each node is in, or none unless each is in just one.
fn places(node_count: Size, groups: [List<Int>]) -> List<Int>? {
  claim if result is some(group_of) {
    group_of.size == node_count
      and (every node, at in group_of { 0 <= at < groups.size and groups[at].has(node) })
      and every at, group in groups {
        every node in group { 0 <= node < node_count and group_of[node] == at }
      }
  }

  var group_of = List.filled(node_count, -1)
  for at, group in groups {
    for node in group { group_of[node] = at }
  }

  is_each_placed = every node, at in group_of { at >= 0 }
  is_none_shared = every at, group in groups { group.all(node => group_of.get(node) == at) }
  if is_each_placed and is_none_shared { group_of } else { none }
}

// No edge joins two alternatives of a choice.
fn alternatives(follows: Follows) -> List<List<Int>> {
  follows.graph().connected_components().to_lists()
}

// A loop's body has all the starts and ends. The other nodes form islands, and an island is a way
// back if it's only entered from every end at once, and only left for every start at once.
fn body_and_way_back(follows: Follows) -> List<List<Int>> {
  nodes = follows.nodes()
  is_inner = nodes.map(node => not follows.is_start[node] and not follows.is_end[node])

  var islands = UnionFind.new()
  var entered_from = nodes.map(_ => List<Int>()), left_for = nodes.map(_ => List<Int>())
  for (from, to) in follows.edges {
    match (is_inner[from], is_inner[to]) {
      (true, true) => _ = islands.union(from, to)
      (false, true) => entered_from[to].push(from)
      (true, false) => left_for[from].push(to)
      (false, false) => {}
    }
  }

  (starts, ends) = (follows.starts(), follows.ends())
  island = islands.labels(nodes.size)
  var in_body = Set<Int>()
  for node in nodes {
    fits = is_none_or_all(entered_from[node], ends) and is_none_or_all(left_for[node], starts)
    if not is_inner[node] or not fits { in_body.add(island[node]) }
  }

  body = nodes.filter(node => in_body.has(island[node]))
  way_back = nodes.filter(node => not in_body.has(island[node]))
  if way_back.is_empty() { [body] } else { [body, way_back] }
}

fn is_none_or_all(nodes: [Int], all: [Int]) -> Bool { nodes.is_empty() or nodes.sorted() == all }
