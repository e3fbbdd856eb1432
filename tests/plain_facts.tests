// What the plain models of the miner know about a log. Like them, it shares no code with the miner.

// `activities` are in order. An edge is a step that some trace takes, and a path is a run of edges.
pub data Facts {
  traces: List<List<Int>>,
  activities: List<Int>,
  edges: Set<(Int, Int)>,
  paths: Set<(Int, Int)>,
  starts: Set<Int>,
  ends: Set<Int>,
}

pub fn facts_of(traces: [List<Int>]) -> Facts {
  var edges = Set<(Int, Int)>()
  for trace in traces {
    for at in 1..trace.size { edges.add((trace[at - 1], trace[at])) }
  }

  starts = Set.of(traces.filter_map(trace => trace.first()))
  ends = Set.of(traces.filter_map(trace => trace.last()))
  activities = starts.union(Set.of(edges.map(((_, to)) => to))).keys().sorted()
  var paths = copy edges
  for via in activities {
    for from in activities.filter(own => paths.has((own, via))) {
      for to in activities {
        if paths.has((via, to)) { paths.add((from, to)) }
      }
    }
  }

  Facts { traces, activities, edges, paths, starts, ends }
}

pub fn Facts.can_begin(self, activities: [Int]) -> Bool { activities.any(own => @starts.has(own)) }

pub fn Facts.can_end(self, activities: [Int]) -> Bool { activities.any(own => @ends.has(own)) }

// Every way to put some of the activities on the left, and the rest on the right.
pub fn divisions(activities: [Int]) -> List<(List<Int>, List<Int>)> {
  [first, ..] = activities else return [([], [])]
  var all = List<(List<Int>, List<Int>)>()
  for (left, right) in divisions(activities[1..]) {
    all.push(([first] + left, right))
    all.push((left, [first] + right))
  }

  all
}
