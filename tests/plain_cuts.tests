// The textbook definitions of the cuts, tried on every way to divide a log's activities in two.

import ../src/process { Operator }
import ./plain_facts { Facts, divisions }
import ./plain_placement { Placement, branch_count }

pub fn is_cut(facts: Facts, operator: Operator, left: [Int], right: [Int]) -> Bool {
  Facts { edges, paths, starts, ends, .. } = facts
  sides_fit = match operator {
    :choice | :sequence => true
    :concurrent => [left, right].all(side => {
      side.any(activity => starts.has(activity)) and side.any(activity => ends.has(activity))
    })
    :loop => not right.any(activity => starts.has(activity) or ends.has(activity))
  }

  sides_fit and left.all(a => right.all(b => {
    (there, back) = (edges.has((a, b)), edges.has((b, a)))
    match operator {
      :choice => not there and not back
      :sequence => paths.has((a, b)) and not paths.has((b, a))
      :concurrent => there and back
      :loop => (not there or (ends.has(a) and ends.all(end => edges.has((end, b)))))
        and (not back or (starts.has(a) and starts.all(start => edges.has((b, start)))))
    }
  }))
}

// Whether the definition holds wherever the parts are divided into earlier and later ones.
pub fn is_cut_between_all(facts: Facts, operator: Operator, parts: [List<Int>]) -> Bool {
  every at in 1..parts.size {
    is_cut(facts, operator, parts[..at].join([]), parts[at..].join([]))
  }
}

// Every way back that some loop cut has.
pub fn ways_back(facts: Facts) -> List<List<Int>> {
  divisions(facts.activities)
    .filter(((body, way_back)) => way_back.size > 0 and is_cut(facts, :loop, body, way_back))
    .map(((_, way_back)) => way_back)
}

// A concurrent cut also has to leave two branches once each activity is where it belongs.
pub fn first_kind_to_fit(facts: Facts, placement: Placement) -> Operator? {
  both_sided = divisions(facts.activities).filter(((left, right)) => left.size * right.size > 0)
  [Operator.choice, :sequence, :concurrent, :loop].first_where(operator => {
    both_sided.any(((left, right)) => is_cut(facts, operator, left, right))
      and (operator != :concurrent or branch_count(facts, placement.together) >= 2)
  })
}
