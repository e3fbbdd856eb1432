// The rules that a cut has to keep, by the plain models. Each is a function of its own, so a
// failing `expect` names the one that broke.

import ../src/concurrent_cut
import ../src/cuts { Cut }
import ../src/follows { Follows }
import ../src/process { Operator }
import ./plain_cuts { first_kind_to_fit, is_cut_between_all, ways_back }
import ./plain_facts { Facts, facts_of }
import ./plain_placement { Placement, branch_count, placement }
import ./plain_rounds { Rework, is_settled, is_tried, reworks }

pub fn expect_every_rule(traces: [List<Int>]) {
  (facts, log) = (facts_of(traces), Set.of(traces))
  (placed, follows) = (placement(facts), Follows.of(log))
  (kind, found) = (first_kind_to_fit(facts, placed), cuts.find(log, follows))
  expect is_of_first_kind_to_fit(found, kind)
  cut = found else return
  if kind == :concurrent {
    // These are the branches as they were before any were made into a loop.
    branches = concurrent_cut.branches(log, follows).map(nodes => follows.activities_at(nodes))
    expect_right_placement(facts, placed, branches)
    expect_whole_rounds(facts, branches, cut)
  } else {
    expect_textbook_cut(facts, cut)
  }
}

// Concurrent branches may turn out to be the rounds of a loop.
fn is_of_first_kind_to_fit(found: Cut?, kind: Operator?) -> Bool {
  operator = found.map(cut => cut.operator)
  operator == kind or (kind == :concurrent and operator == :loop)
}

fn expect_textbook_cut(facts: Facts, cut: Cut) {
  expect has_each_activity_once(facts, cut.parts)
  expect is_cut_between_all(facts, cut.operator, cut.parts)
  if cut.operator == :loop { expect has_widest_way_back(facts, cut) }
}

fn has_each_activity_once(facts: Facts, parts: [List<Int>]) -> Bool {
  parts.join([]).sorted() == facts.activities
}

// Nothing stays in a loop's body that could be on its way back.
fn has_widest_way_back(facts: Facts, cut: Cut) -> Bool {
  ways_back(facts).all(way_back => way_back.all(own => cut.parts[1].has(own)))
}

fn expect_right_placement(facts: Facts, placed: Placement, branches: [List<Int>]) {
  Placement { together, loose } = placed
  expect has_each_activity_once(facts, branches)
  expect branches.size == branch_count(facts, together)
  expect keeps_guests_with_hosts(branches, together)
  expect overlap_unless_loose(facts, branches, loose)
}

fn keeps_guests_with_hosts(branches: [List<Int>], together: [List<Int>]) -> Bool {
  together.all(set => branches.any(branch => set.all(activity => branch.has(activity))))
}

// Only the activities of a loose group can be in different branches without overlapping.
fn overlap_unless_loose(facts: Facts, branches: [List<Int>], loose: [List<Int>]) -> Bool {
  var excused = copy facts
  for group in loose {
    excused.edges.extend(group.flat_map(a => group.map(b => (a, b))))
  }

  is_cut_between_all(excused, :concurrent, branches)
}

fn expect_whole_rounds(facts: Facts, branches: [List<Int>], cut: Cut) {
  loops = reworks(facts.traces, branches)
  expect makes_no_loop_with_a_broken_round(cut, branches, loops)
  for rework in loops.filter(own => is_settled(own, loops)) {
    if is_tried(rework, loops, branches.size) { expect makes_settled_loop(cut, branches, rework) }
  }
}

fn makes_no_loop_with_a_broken_round(cut: Cut, branches: [List<Int>], loops: [Rework]) -> Bool {
  parts = cut.parts.map(part => part.sorted())
  if cut.operator == :loop {
    return loops.any(own => own.branches.size == branches.size and own.way_back == parts[1])
  }

  parts.all(part => {
    branches.any(branch => branch.sorted() == part) or loops.any(own => own.activities() == part)
  })
}

fn makes_settled_loop(cut: Cut, branches: [List<Int>], rework: Rework) -> Bool {
  parts = cut.parts.map(part => part.sorted())
  if rework.branches.size == branches.size {
    cut.operator == :loop and parts[1] == rework.way_back
  } else {
    cut.operator == :concurrent and parts.has(rework.activities())
  }
}
