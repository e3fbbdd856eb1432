// Finds the ways back of a loop.

import graph { UnionFind }

import ./follows { Follows, Group, Node }

// A loop's body has all the starts and ends. The other nodes form islands, and an island is a way
// back if it's only entered from every end at once, and only left for every start at once.
pub fn ways_back(follows: Follows) -> List<Group> {
  nodes = follows.nodes()
  is_inner = nodes.map(node => follows.is_inner(node))

  var islands = UnionFind.new()
  var entered_from = nodes.map(_ => List<Node>()), left_for = nodes.map(_ => List<Node>())
  for (from, to) in follows.edges {
    match (is_inner[from], is_inner[to]) {
      (true, true) => _ = islands.union(from, to)
      (false, true) => entered_from[to].push(from)
      (true, false) => left_for[from].push(to)
      (false, false) => {}
    }
  }

  (starts, ends) = (follows.starts(), follows.ends())
  island = islands.labels(nodes.size)
  var in_body = Set<Int>()
  for node in nodes {
    fits = is_none_or_all(entered_from[node], ends) and is_none_or_all(left_for[node], starts)
    if not is_inner[node] or not fits { in_body.add(island[node]) }
  }

  nodes.filter(node => not in_body.has(island[node])).group_by(node => island[node]).values()
}

fn is_none_or_all(nodes: [Node], all: [Node]) -> Bool { nodes.is_empty() or nodes.sorted() == all }

// The nodes of a loop's body, which are all the others, and then those of its way back.
pub fn parts(follows: Follows, way_back: [Node]) -> List<Group> {
  is_back = Set.of(way_back)
  [follows.nodes().filter(node => not is_back.has(node)), copy way_back]
}
