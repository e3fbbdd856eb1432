// Looks in a directly-follows graph for the mark of an operator.

import graph { UnionFind }

import ./follows { Follows }
import ./process { Operator }
import ./sequence_cut

// An operator, and the activities of each of its operands.
pub data Cut { operator: Operator, parts: List<List<Int>> } where parts.size >= 2

pub fn find(follows: Follows) -> Cut? {
  cut_of(follows, :choice, alternatives(follows))
    else cut_of(follows, :sequence, sequence_cut.stages(follows))
    else cut_of(follows, :concurrent, branches(follows))
    else cut_of(follows, :loop, body_and_way_back(follows))
}

fn cut_of(follows: Follows, operator: Operator, groups: [List<Int>]) -> Cut? {
  if groups.size < 2 { return none }
  Cut { operator, parts: groups.map(nodes => follows.activities_at(nodes)) }
}

// No edge joins two alternatives of a choice.
fn alternatives(follows: Follows) -> List<List<Int>> {
  follows.graph().connected_components().to_lists()
}

// Activities of different concurrent branches follow each other both ways round, and each branch
// can both begin and end a trace.
fn branches(follows: Follows) -> List<List<Int>> {
  var complete = List<List<Int>>(), leftovers = List<Int>()
  for group in take interleaved_groups(follows) {
    if can_begin_and_end(follows, group) { complete.push(group) } else { leftovers.append(group) }
  }

  if complete.is_empty() or can_begin_and_end(follows, leftovers) {
    complete.push(leftovers)
  } else {
    complete[0].append(leftovers)
  }

  complete
}

fn can_begin_and_end(follows: Follows, nodes: [Int]) -> Bool {
  nodes.any(node => follows.is_start[node]) and nodes.any(node => follows.is_end[node])
}

// Groups each node with those that it doesn't follow both ways round. Each test of a pair either
// places a node or finds an edge, so this takes linear time.
fn interleaved_groups(follows: Follows) -> List<List<Int>> {
  var groups = List<List<Int>>(), unplaced = follows.nodes().reversed()
  while unplaced.pop() is some(seed) {
    var group: List<Int> = [seed], done = 0
    while group.get(done) is some(node) {
      var others = List<Int>()
      for other in unplaced {
        is_both_ways = follows.edges.has((node, other)) and follows.edges.has((other, node))
        if is_both_ways { others.push(other) } else { group.push(other) }
      }

      unplaced = others
      done += 1
    }

    groups.push(group)
  }

  groups
}

// A loop's body has all the starts and ends. The other nodes form islands, and an island is a way
// back if it's only entered from every end at once, and only left for every start at once.
fn body_and_way_back(follows: Follows) -> List<List<Int>> {
  nodes = follows.nodes()
  is_inner = nodes.map(node => not follows.is_start[node] and not follows.is_end[node])

  var islands = UnionFind.new()
  var entered_from = nodes.map(_ => List<Int>()), left_for = nodes.map(_ => List<Int>())
  for (from, to) in follows.edges {
    match (is_inner[from], is_inner[to]) {
      (true, true) => _ = islands.union(from, to)
      (false, true) => entered_from[to].push(from)
      (true, false) => left_for[from].push(to)
      (false, false) => {}
    }
  }

  (starts, ends) = (follows.starts(), follows.ends())
  island = islands.labels(nodes.size)
  var in_body = Set<Int>()
  for node in nodes {
    fits = is_none_or_all(entered_from[node], ends) and is_none_or_all(left_for[node], starts)
    if not is_inner[node] or not fits { in_body.add(island[node]) }
  }

  body = nodes.filter(node => in_body.has(island[node]))
  way_back = nodes.filter(node => not in_body.has(island[node]))
  if way_back.is_empty() { [body] } else { [body, way_back] }
}

fn is_none_or_all(nodes: [Int], all: [Int]) -> Bool { nodes.is_empty() or nodes.sorted() == all }
