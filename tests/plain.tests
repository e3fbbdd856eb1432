// A slow, plain reading of a process tree. It lists the tree's runs or matches a trace against it,
// and shares no code with the package's replay.

import discovery { Tree }

pub type Runs = Set<List<Int>>

// Every complete run of the tree that has at most `limit` activities.
pub fn runs_of(tree: Tree<Int>, limit: Int) -> Runs {
  var runs: Runs = Set()
  match tree {
    :skip => runs.add([])
    :activity(label) => if limit > 0 { runs.add([label]) }
    :choice(children) => for child in children { runs.add_all(runs_of(child, limit)) }
    :sequence(children) => {
      runs.add([])
      for child in children { runs = in_turn(runs, runs_of(child, limit), limit) }
    }
    :concurrent(children) => {
      runs.add([])
      for child in children { runs = woven(runs, runs_of(child, limit), limit) }
    }
    :loop(body, way_back) => {
      runs = runs_of(body, limit)
      another_turn = in_turn(runs_of(way_back, limit), runs, limit)
      for _ in 0..limit { runs.add_all(in_turn(runs, another_turn, limit)) }
    }
  }

  runs
}

fn in_turn(firsts: Runs, seconds: Runs, limit: Int) -> Runs {
  var runs: Runs = Set()
  for first in firsts {
    for second in seconds {
      if first.size + second.size <= limit { runs.add(first + second) }
    }
  }

  runs
}

fn woven(firsts: Runs, seconds: Runs, limit: Int) -> Runs {
  var runs: Runs = Set()
  for first in firsts {
    for second in seconds {
      if first.size + second.size <= limit { weave(edit runs, [], first, second) }
    }
  }

  runs
}

fn weave(edit runs: Runs, done: [Int], first: [Int], second: [Int]) {
  if first.is_empty() or second.is_empty() {
    runs.add(done + first + second)
    return
  }

  weave(edit runs, done + first[..1], first[1..], second)
  weave(edit runs, done + second[..1], first, second[1..])
}

// Whether the trace is a complete run of the tree, which mustn't have a label twice.
pub fn is_run(tree: Tree<Int>, trace: [Int]) -> Bool {
  var matcher = Matcher {}
  matcher.matches(tree, trace, false)
}

// Whether some run of the tree begins with the trace.
pub fn is_start_of_run(tree: Tree<Int>, trace: [Int]) -> Bool {
  var matcher = Matcher {}
  matcher.matches(tree, trace, true)
}

// A loop tries every piece of a trace, so nested ones would take ages if no answers were kept.
type Matcher { loop_answers: Map<(Tree<Int>, List<Int>, Bool), Bool> = Map() }

fn Matcher.matches(edit self, tree: Tree<Int>, trace: [Int], may_go_on: Bool) -> Bool {
  if own_events(tree, trace).size < trace.size { return false }
  match tree {
    :skip => true
    :activity(_) => trace.size == 1 or (trace.is_empty() and may_go_on)
    :choice(children) => children.any(child => @matches(child, trace, may_go_on))
    :concurrent(children) =>
      children.all(child => @matches(child, own_events(child, trace), may_go_on))
    :sequence(children) => {
      var at = 0
      for child in children {
        end = at + own_events(child, trace).size
        if not @matches(child, trace[at..end], may_go_on and end == trace.size) { return false }
        at = end
      }

      true
    }
    :loop(body, way_back) => {
      question = (copy tree, copy trace, may_go_on)
      answer = @loop_answers.get(question) else @loop_matches(body, way_back, trace, may_go_on)
      @loop_answers[question] = answer
      answer
    }
  }
}

fn Matcher.loop_matches(
  edit self,
  body: Tree<Int>,
  way_back: Tree<Int>,
  trace: [Int],
  may_go_on: Bool,
) -> Bool {
  var starts = Set.of([0]), ends = Set<Int>()
  for at in 0..=trace.size {
    if starts.any(from => @matches(body, trace[from..at], false)) { ends.add(at) }
    if ends.any(from => @matches(way_back, trace[from..at], false)) { starts.add(at) }

    // A turn that begins here may be empty.
    if starts.has(at) and @matches(body, [], false) { ends.add(at) }
  }

  if not may_go_on { return ends.has(trace.size) }
  starts.any(from => @matches(body, trace[from..], true))
    or ends.any(from => @matches(way_back, trace[from..], true))
}

fn own_events(tree: Tree<Int>, trace: [Int]) -> List<Int> {
  leaves = leaves_of(tree)
  trace.filter(label => leaves.has(label))
}

// The labels of the tree's leaves, from left to right.
pub fn leaves_of(tree: Tree<Int>) -> List<Int> {
  match tree {
    :skip => []
    :activity(label) => [label]
    :sequence(children) | :choice(children) | :concurrent(children) => children.flat_map(leaves_of)
    :loop(body, way_back) => leaves_of(body) + leaves_of(way_back)
  }
}

// The tree that's left when a label is withdrawn, or none if all of its runs have that label.
pub fn withdrawn(tree: Tree<Int>, label: Int) -> Tree<Int>? {
  match tree {
    :skip => tree
    :activity(own) => if own == label { none } else { tree }
    :sequence(all) | :concurrent(all) => {
      var children = List<Tree<Int>>()
      for child in all {
        children.extend(children_for(tree, try withdrawn(child, label)))
      }

      children.retain(child => child != :skip)
      if children.size < 2 { return children.first() else :skip }
      if tree is :sequence(_) { :sequence(children) } else { :concurrent(children) }
    }
    :choice(all) => {
      left =
        all.filter_map(child => withdrawn(child, label)).flat_map(own => children_for(tree, own))
      var children = left.filter(child => child != :skip)
      if left.has(:skip) and not children.any(child => is_run(child, [])) { children.push(:skip) }
      if children.size < 2 { children.first() } else { :choice(children) }
    }
    :loop(old_body, old_way_back) => {
      body = try withdrawn(old_body, label)
      way_back = withdrawn(old_way_back, label) else return body
      if way_back == :skip and body is :skip | :loop(_, :skip) {
        body
      } else {
        :loop(body, way_back)
      }
    }
  }
}

// A child of its parent's own kind gives way to its children.
fn children_for(parent: Tree<Int>, child: Tree<Int>) -> List<Tree<Int>> {
  match (parent, child) {
    (:sequence(_), :sequence(all)) | (:choice(_), :choice(all)) => all
    (:concurrent(_), :concurrent(all)) => all
    else => [child]
  }
}

// Every list of at most `limit` of the labels.
pub fn all_traces(labels: [Int], limit: Int) -> List<List<Int>> {
  var traces: List<List<Int>> = [[]]
  if limit == 0 { return traces }
  for rest in all_traces(labels, limit - 1) {
    for label in labels { traces.push([label] + rest) }
  }

  traces
}
