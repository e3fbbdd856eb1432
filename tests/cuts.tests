// Compares the cuts that the miner finds with their textbook definitions, which are tried here on
// every way to divide the activities in two. The fallbacks are held to the same plain model of
// where an activity belongs.

import discovery { Tree }
import random { Rng }

import ../src/concurrent_cut
import ../src/cuts { Cut }
import ../src/fallbacks
import ../src/follows { Follows }
import ../src/process { Operator }
import ./samples

data Facts { edges: Set<(Int, Int)>, paths: Set<(Int, Int)>, starts: Set<Int>, ends: Set<Int> }

fn facts_of(traces: [List<Int>], activities: [Int]) -> Facts {
  var edges = Set<(Int, Int)>()
  for trace in traces {
    for at in 1..trace.size { edges.add((trace[at - 1], trace[at])) }
  }

  var paths = copy edges
  for via in activities {
    for from in activities {
      for to in activities {
        if paths.has((from, via)) and paths.has((via, to)) { paths.add((from, to)) }
      }
    }
  }

  starts = Set.of(traces.filter_map(trace => trace.first()))
  Facts { edges, paths, starts, ends: Set.of(traces.filter_map(trace => trace.last())) }
}

fn is_cut(facts: Facts, operator: Operator, left: [Int], right: [Int]) -> Bool {
  Facts { edges, paths, starts, ends } = facts
  sides_fit = match operator {
    :choice | :sequence => true
    :concurrent => [left, right].all(side => {
      side.any(activity => starts.has(activity)) and side.any(activity => ends.has(activity))
    })
    :loop => not right.any(activity => starts.has(activity) or ends.has(activity))
  }

  sides_fit and left.all(a => right.all(b => {
    (there, back) = (edges.has((a, b)), edges.has((b, a)))
    match operator {
      :choice => not there and not back
      :sequence => paths.has((a, b)) and not paths.has((b, a))
      :concurrent => there and back
      :loop => (not there or (ends.has(a) and ends.all(end => edges.has((end, b)))))
        and (not back or (starts.has(a) and starts.all(start => edges.has((b, start)))))
    }
  }))
}

// Every way to put some of the activities on the left, and the rest on the right.
fn divisions(activities: [Int]) -> List<(List<Int>, List<Int>)> {
  [first, ..] = activities else return [([], [])]
  var all = List<(List<Int>, List<Int>)>()
  for (left, right) in divisions(activities[1..]) {
    all.push(([first] + left, right))
    all.push((left, [first] + right))
  }

  all
}

// The sets of activities that overlap with each other as concurrent branches do.
fn overlapping(facts: Facts, activities: [Int]) -> List<List<Int>> {
  joined(activities.map(activity => [activity]), (left, right) => {
    not left.all(a => right.all(b => facts.edges.has((a, b)) and facts.edges.has((b, a))))
  })
}

// `together` has the sets of activities that have to share a branch. `loose` has the groups that
// no branch took whole, whose activities may be parted.
data Placement { together: List<List<Int>>, loose: List<List<Int>> }

// The textbook would put what can't be a branch by itself in any branch at all, but the miner goes
// by the traces.
fn placement(traces: [List<Int>], facts: Facts, activities: [Int]) -> Placement {
  groups = overlapping(facts, activities)
  guests = groups.filter(group => not begins(facts, group) or not ends(facts, group))
  placed = joined(groups, (own, branch) => {
    guests.any(guest => own.has(guest[0]) and qualifies(traces, facts, branch, guest))
  })

  loose = guests.filter(guest => guest.size > 1 and placed.has(guest))
  singles: List<List<Int>> = loose.join([]).map(activity => [activity])
  together = joined(placed.filter(set => not loose.has(set)) + singles, (own, branch) => {
    not singles.has(branch) and (guests + singles).any(guest => {
      guest.any(activity => own.has(activity)) and qualifies(traces, facts, branch, guest)
    })
  })

  Placement { together, loose }
}

fn qualifies(traces: [List<Int>], facts: Facts, branch: [Int], guest: [Int]) -> Bool {
  traces.all(trace => {
    first = trace.find_where(activity => guest.has(activity)) else return true
    last = trace.find_last_where(activity => guest.has(activity)) else return true
    has_begun = trace[..first].any(activity => branch.has(activity))
    goes_on = trace[last + 1..].any(activity => branch.has(activity))
    if ends(facts, guest) { return has_begun }
    if begins(facts, guest) { return goes_on }
    has_begun and goes_on
  })
}

// Joins two of the sets at a time, until no two belong together.
fn joined(sets: [List<Int>], belong: fn([Int], [Int]) -> Bool) -> List<List<Int>> {
  for one in sets {
    for other in sets.filter(set => set != one and belong(one, set)) {
      return joined(sets.filter(set => set != one and set != other) + [one + other], belong)
    }
  }

  copy sets
}

fn begins(facts: Facts, activities: [Int]) -> Bool { facts.starts.has_any(Set.of(activities)) }

fn ends(facts: Facts, activities: [Int]) -> Bool { facts.ends.has_any(Set.of(activities)) }

// Each set that can begin and end a trace is a branch. The rest make at most one more, since
// pairing them off would be a guess.
fn branch_count(facts: Facts, sets: [List<Int>]) -> Int {
  rest = sets.filter(set => not begins(facts, set) or not ends(facts, set))
  sets.size - rest.size + Int(begins(facts, rest.join([])) and ends(facts, rest.join([])))
}

fn cut_in(traces: [List<Int>]) -> Cut? {
  log = Set.of(traces)
  cuts.find(log, Follows.of(log))
}

fn expect_textbook_cut(traces: [List<Int>]) {
  activities = Set.of(traces.flat_map(trace => trace)).keys().sorted()
  facts = facts_of(traces, activities)
  both_sided = divisions(activities).filter(((left, right)) => left.size > 0 and right.size > 0)
  Placement { together, loose } = placement(traces, facts, activities)
  in_turn = [Operator.choice, :sequence, :concurrent, :loop]
  first_to_fit = in_turn
    .filter(operator => {
      both_sided.any(((left, right)) => is_cut(facts, operator, left, right))
        and (operator != :concurrent or branch_count(facts, together) >= 2)
    })
    .first()

  var found = cut_in(traces)
  if first_to_fit == :concurrent {
    // The branches are checked below, as they were before any were made into a loop.
    (log, follows) = (Set.of(traces), Follows.of(Set.of(traces)))
    branches = concurrent_cut.branches(log, follows).map(nodes => follows.activities_at(nodes))
    expect branches.size >= 2
    expect_whole_rounds(traces, branches, found else panic("no cut was found"))
    found = Cut { operator: :concurrent, parts: branches }
  }

  expect found.map(cut => cut.operator) == first_to_fit
  cut = found else return
  expect cut.parts.join([]).sorted() == activities

  // Only the activities of a loose group can be in different branches without overlapping.
  var excused = copy facts
  if cut.operator == :concurrent {
    for group in loose {
      excused.edges.extend(group.flat_map(a => group.map(b => (a, b))))
    }
  }

  for at in 1..cut.parts.size {
    expect is_cut(excused, cut.operator, cut.parts[..at].join([]), cut.parts[at..].join([]))
  }

  if cut.operator == :concurrent {
    expect cut.parts.size == branch_count(facts, together)
    expect together.all(set => cut.parts.any(part => set.all(activity => part.has(activity))))
  }

  // Nothing stays in a loop's body that could be on its way back.
  for (left, right) in both_sided {
    if cut.operator == :loop and is_cut(facts, :loop, left, right) {
      expect right.all(activity => cut.parts[1].has(activity))
    }
  }
}

// Some branches that together split as a loop, with an activity of each in every round.
data Rework { branches: List<List<Int>>, way_back: List<Int> }

fn Rework.activities(self) -> List<Int> { @branches.join([]).sorted() }

fn reworks(traces: [List<Int>], branches: [List<Int>]) -> List<Rework> {
  var found = List<Rework>()
  for (chosen, _) in divisions(List.filled_by(branches.size, at => at)) {
    if chosen.size < 2 { continue }
    own = chosen.map(at => copy branches[at])
    activities = own.join([]).sorted()
    pieces = traces
      .map(trace => trace.filter(activity => activities.has(activity)))
      .filter(piece => not piece.is_empty())
    facts = facts_of(pieces, [])
    for (body, way_back) in divisions(activities) {
      if way_back.is_empty() or not is_cut(facts, :loop, body, way_back) { continue }
      rounds = pieces.flat_map(piece => rounds_of(piece, way_back))
      if rounds.all(round => own.all(branch => round.any(activity => branch.has(activity)))) {
        found.push(Rework { branches: own, way_back })
      }
    }
  }

  found
}

fn rounds_of(trace: [Int], way_back: [Int]) -> List<List<Int>> {
  var rounds: List<List<Int>> = [[]]
  for activity in trace {
    if way_back.has(activity) { rounds.push([]) } else { rounds[rounds.size - 1].push(activity) }
  }

  rounds.filter(round => not round.is_empty())
}

// README.md gives this limit: the miner can't try every set of branches.
fn is_tried(rework: Rework, all: [Rework], branch_count: Int) -> Bool {
  owner = rework.branches.first_where(branch => branch.has(rework.way_back[0]))
  rework.branches.size >= branch_count - 1 or rework.branches.all(branch => {
    all.any(pair => {
      pair.branches.size == 2
        and pair.branches.has(branch)
        and pair.branches.any(own => own == owner)
    })
  })
}

fn expect_whole_rounds(traces: [List<Int>], branches: [List<Int>], cut: Cut) {
  all = reworks(traces, branches)
  parts = cut.parts.map(part => part.sorted())
  if cut.operator == :loop {
    expect all.any(rework => rework.branches.size == branches.size and rework.way_back == parts[1])
  } else {
    expect cut.operator == :concurrent
    for part in parts {
      expect branches.any(branch => branch.sorted() == part)
        or all.any(rework => rework.activities() == part)
    }
  }

  // A loop is taken if each of the others is apart from it or lies within it.
  for rework in all {
    rivals = all.filter(other => other.branches.any(branch => rework.branches.has(branch)))
    is_settled = rivals.all(other => {
      other.branches.all(branch => rework.branches.has(branch))
        and (other.branches != rework.branches
          or other.way_back.all(activity => rework.way_back.has(activity)))
    })

    if is_settled and rework.branches.size == branches.size {
      expect cut.operator == :loop and parts[1] == rework.way_back
    } else if is_settled and is_tried(rework, all, branches.size) {
      expect cut.operator == :concurrent and parts.has(rework.activities())
    }
  }
}

test "a cut is found just when there is one, and it's of the first kind that fits" (seed: u64) {
  var rng = random.new(seed)
  expect_textbook_cut(samples.noisy_log(2 + rng.below(8), edit rng))
}

test "a way back is told from the inside of a loop's body" (seed: u64) {
  var rng = random.new(seed)
  labels = samples.labels(6 + rng.below(4), edit rng)
  (body, way_back) =
    (samples.any_tree(labels[3..], edit rng), samples.any_tree(labels[..3], edit rng))
  expect_textbook_cut(List.filled_by(30, _ => samples.play(:loop(body, way_back), edit rng)))
}

// A few long traces show most pairs both ways round, but only a few activities begin or end them.
test "what can't be a branch by itself stays with every branch that qualifies" (seed: u64) {
  var rng = random.new(seed)
  for _ in 0..10 {
    (count, length) = (3 + rng.below(4), 5 + rng.below(30))
    expect_textbook_cut(List.filled_by(2 + rng.below(6), _ => {
      // The higher an activity, the rarer it is.
      List.filled_by(1 + rng.below(length), _ => min(rng.below(count + 2), rng.below(count)))
    }))
  }
}

test "a small log of loops side by side is cut where its traces show" (seed: u64) {
  var rng = random.new(seed)
  labels = samples.labels(5 + rng.below(3), edit rng)
  tree: Tree<Int> = :concurrent(labels.chunks(2).map(pair => {
    [body, way_back] = pair else return Tree<Int>.activity(pair[0])
    :loop(:activity(body), :activity(way_back))
  }))

  for count in [10, 30, 90] {
    expect_textbook_cut(List.filled_by(count, _ => samples.play(tree, edit rng)))
  }
}

// Two workers overlap freely. Each has a few runs that begin with its first activity, and its third
// never ends one.
fn two_workers(edit rng: Rng) -> List<List<Int>> {
  labels = samples.labels(5 + rng.below(2), edit rng)
  workers = labels.chunks(3).map(own => {
    Tree<Int>.choice(List.filled_by(2 + rng.below(3), _ => {
      steps = own[..1] + List.filled_by(rng.below(3), _ => own[rng.below(own.size)])
      Tree<Int>.sequence((steps + [own[rng.below(2)]]).map(step => Tree<Int>.activity(step)))
    }))
  })

  List.filled_by(150, _ => samples.play(:concurrent(workers), edit rng))
}

// A step that's missing ties activities of two branches into a group that neither takes whole.
test "a log that lacks one step is still cut where its traces show" (seed: u64) {
  var rng = random.new(seed)
  traces = two_workers(edit rng)
  facts = facts_of(traces, [])
  for (from, to) in facts.edges {
    if from < to and not facts.starts.has(from) and not facts.starts.has(to) {
      kept = traces.filter(trace => not facts_of([trace], []).edges.has((from, to)))
      if not kept.is_empty() { expect_textbook_cut(kept) }
    }
  }
}

test "branches are made into a loop just where every round has each of them" (seed: u64) {
  var rng = random.new(seed), labels = samples.labels(7, edit rng)
  (way_back, beside) = (samples.any_tree(labels.split_off(6), edit rng), labels.split_off(5))
  work = [labels[..3], labels[3..4], labels[4..]].map(own => samples.any_tree(own, edit rng))
  rework: Tree<Int> = :loop(:concurrent(work), way_back)
  for tree in [rework, :concurrent([rework, samples.any_tree(beside, edit rng)])] {
    for count in [20, 100] {
      expect_textbook_cut(
        List
          .filled_by(count, _ => samples.play(tree, edit rng))
          .filter(trace => not trace.is_empty())
      )
    }
  }
}

test "concurrent branches aren't made by guessing which beginning goes with which end" {
  traces: List<List<Int>> = [[1, 2, 3, 4, 1, 3, 2, 4, 3, 1, 4, 2], [3, 4, 1, 2, 1, 2, 3, 4, 3, 4]]
  expect is_cut(facts_of(traces, [1, 2, 3, 4]), :concurrent, [1, 2], [3, 4])
  expect is_cut(facts_of(traces, [1, 2, 3, 4]), :concurrent, [1, 4], [3, 2])
  expect cut_in(traces) is none
  expect_textbook_cut(traces)
}

// The activities that a fallback might run beside the rest, from its first choice to its last. The
// log mustn't have more than eight.
fn strays_in_turn(traces: [List<Int>], facts: Facts, activities: [Int]) -> List<Int> {
  busiest = activities.sorted_by(activity => {
    steps = facts.edges.keys().sum(((from, to)) => Int(from == activity) + Int(to == activity))
    -(steps + Int(begins(facts, [activity])) + Int(ends(facts, [activity])))
  })

  busiest.filter(stray => cut_in(traces.map(trace => without(trace, stray))) is not none)
    + busiest.filter(stray => is_once(traces, stray))
}

fn is_once(traces: [List<Int>], activity: Int) -> Bool {
  traces.all(trace => trace.count(event => event == activity) == 1)
}

fn without(activities: [Int], gone: Int) -> List<Int> {
  activities.filter(activity => activity != gone)
}

fn expect_nothing_parted(traces: [List<Int>]) {
  log = Set.of(traces)
  follows = Follows.of(log)
  if follows.edges.is_empty() or cuts.find(log, follows) is not none { return }
  (facts, activities) = (facts_of(traces, []), follows.activities)

  // A loop with a silent way back comes first if every end leads back to every start.
  if facts.ends.all(end => facts.starts.all(start => facts.edges.has((end, start)))) { return }

  stray = if fallbacks.choose(log, follows) is :cut(cut) { cut.parts[1].first() } else { none }
  groups = overlapping(facts, activities)
  Placement { together, loose } = placement(traces, facts, activities)
  if stray is some(apart) {
    guests = groups.filter(group => not begins(facts, group) or not ends(facts, group))
    for guest in guests + loose.join([]).map(activity => List.filled(1, activity)) {
      for branch in groups.filter(group => not group.has(guest[0]) and not loose.has(group)) {
        if qualifies(traces, facts, branch, guest) {
          expect not guest.has(apart)
          expect qualifies(traces, facts, without(branch, apart), guest) or is_once(traces, apart)
        }
      }
    }
  }

  // An activity is only passed over if it was put together with another group.
  choices = strays_in_turn(traces, facts, activities)
  passed_over = if stray is some(apart) {
    choices[..choices.find(apart) else panic("{apart} isn't one of the choices")]
  } else {
    choices[..]
  }

  for activity in passed_over {
    expect together.any(
      set => set.has(activity) and not groups.any(group => { set.all(member => group.has(member)) })
    )
  }
}

test "a fallback takes its first choice that parts nothing from its branch" (seed: u64) {
  var rng = random.new(seed)
  for _ in 0..20 {
    (count, length) = (2 + rng.below(4), 2 + rng.below(12))
    expect_nothing_parted(List.filled_by(1 + rng.below(5), _ => {
      List.filled_by(1 + rng.below(length), _ => rng.below(count))
    }))
  }
}
