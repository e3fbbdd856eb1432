// Finds the stages of a sequence: every activity of a stage leads to every activity of the later
// ones, and none leads back.

import ./follows { Follows, Group, GroupIndex }

// Returns the nodes of each stage in turn. There's only one stage if the log isn't a sequence.
pub fn stages(follows: Follows) -> List<Group> {
  // The library numbers the components from last to first.
  components = follows.graph().strongly_connected_components().to_lists().reversed()
  finest = merged(components, divides(components.size, edges_between(follows, components)))
  merged(finest, divides_skips(follows, finest))
}

// Joins each group to the one before it, unless there's a division just before it.
fn merged(groups: [Group], is_divided: [Bool]) -> List<Group> {
  var joined = List<Group>()
  for at, group in groups {
    if at == 0 or is_divided[at] { joined.push([]) }
    joined[joined.size - 1].extend(group)
  }

  joined
}

// The different edges from one group to another.
fn edges_between(follows: Follows, groups: [Group]) -> List<(GroupIndex, GroupIndex)> {
  position = follows.group_of_each_node(groups)
  edges = Set.of(follows.edges.map(((from, to)) => (position[from], position[to])))
  edges.keys().filter(((from, to)) => from != to)
}

// For each place in a graph whose edges all go forward, whether all the nodes before it reach all
// the rest. They do just if each dead end of the first part has an edge to each entry of the
// second. Counting those takes linear time, where working out what reaches what wouldn't.
fn divides(count: Size, edges: [(Int, Int)]) -> List<Bool> {
  var first_target = List.filled(count, Int(count)), last_source = List.filled(count, -1)
  for (from, to) in edges {
    first_target[from] = min(first_target[from], to)
    last_source[to] = max(last_source[to], from)
  }

  dead_ends = coverage(count, List.filled_by(count, node => (node, first_target[node])))
  entries = coverage(count, List.filled_by(count, node => (last_source[node], node)))
  links = coverage(count, edges.map(((from, to)) => (last_source[to], first_target[from])))
  List.filled_by(count, place => links[place] == dead_ends[place] * entries[place])
}

// For each place below `count`, how many of the spans have `after < place <= until`.
fn coverage(count: Size, spans: [(Int, Int)]) -> List<Int> {
  var totals = List.filled(count + 2, 0)
  for (after, until) in spans {
    if after < until {
      totals[after + 1] += 1
      totals[until + 1] -= 1
    }
  }

  for place in 1..count { totals[place] += totals[place - 1] }
  totals.truncate(count)
  totals
}

// Where to divide the stages so that those which are skipped together stay together. The traces
// "a" and "abc" then give an optional "bc", and not an optional "b" and an optional "c".
fn divides_skips(follows: Follows, stages: [Group]) -> List<Bool> {
  count = stages.size
  position = follows.group_of_each_node(stages)
  jumps = edges_between(follows, stages)
    + follows.starts().map(node => (-1, position[node]))
    + follows.ends().map(node => (position[node], Int(count)))

  // Whenever a stage is skipped, so is all that's between the nearest takeoff and landing.
  last = count - 1
  takeoffs = nearest_takeoffs(count, jumps)
  from_behind = nearest_takeoffs(count, jumps.map(((from, to)) => (last - to, last - from)))
  var block_end = List.filled_by(count, stage => stage + 1)
  for stage in 0..count {
    if takeoffs[stage] is some(takeoff) and from_behind[last - stage] is some(mirrored) {
      block_end[takeoff + 1] = max(block_end[takeoff + 1], last - mirrored)
    }
  }

  // Blocks that overlap aren't joined, since together they might be everything. The later one keeps
  // what's left of it.
  for stage in 1..count {
    invariant every at, end in block_end { end > at }

    block_end[stage] = max(block_end[stage], block_end[stage - 1])
  }

  var is_divided = List.filled(count, false), stage = 0
  while stage < count {
    decreases count - stage

    is_divided[stage] = true
    stage = block_end[stage]
  }

  is_divided
}

// For each stage, the latest one from which a jump passes over it, where -1 is a trace's start.
fn nearest_takeoffs(count: Size, jumps: [(Int, Int)]) -> List<Int?> {
  var farthest = List.filled(count + 1, 0)
  for (from, to) in jumps { farthest[from + 1] = max(farthest[from + 1], to) }

  var in_flight = List<Int>(), takeoffs = List<Int?>()
  for stage in 0..count {
    in_flight.push(stage - 1)
    while in_flight.last() is some(from) and farthest[from + 1] <= stage { in_flight.pop() }
    takeoffs.push(in_flight.last())
  }

  takeoffs
}
