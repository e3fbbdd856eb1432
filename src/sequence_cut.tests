type Node = Int where 0 <= it < 7

test "counting finds just the places where all before reach all after" (pairs: List<(Node, Node)>) {
  edges = Set.of(pairs.map(((a, b)) => (Int(min(a, b)), Int(max(a, b)))))
    .keys()
    .filter(((a, b)) => a != b)
  var reaches = Set.of(edges)
  for via in 0..7 {
    for from in 0..via {
      for to in via..7 {
        if reaches.has((from, via)) and reaches.has((via, to)) { reaches.add((from, to)) }
      }
    }
  }

  for place in 1..7 {
    expect divides(7, edges)[place] == every from in 0..place {
      every to in place..7 { reaches.has((from, to)) }
    }
  }
}
