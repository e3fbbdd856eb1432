// A plain reading of the rules for which activity a fallback runs beside the rest.

import ./plain_cuts { first_kind_to_fit }
import ./plain_facts { Facts, facts_of }
import ./plain_placement { is_complete, overlapping, placement, qualifies }

// A loop with a silent way back then comes before any other fallback.
pub fn every_end_restarts(facts: Facts) -> Bool {
  facts.ends.all(end => facts.starts.all(start => facts.edges.has((end, start))))
}

// The activities that a fallback might run beside the rest, from its first choice to its last. The
// log mustn't have more than eight.
pub fn strays_in_turn(facts: Facts) -> List<Int> {
  busiest = facts.activities.sorted_by(activity => {
    steps = facts.edges.keys().sum(((from, to)) => Int(from == activity) + Int(to == activity))
    -(steps + Int(facts.starts.has(activity)) + Int(facts.ends.has(activity)))
  })

  busiest.filter(stray => leaves_a_cut(facts, stray))
    + busiest.filter(stray => is_once(facts, stray))
}

fn leaves_a_cut(facts: Facts, stray: Int) -> Bool {
  rest = facts_of(facts.traces.map(trace => without(trace, stray)))
  first_kind_to_fit(rest, placement(rest)) is not none
}

pub fn is_once(facts: Facts, activity: Int) -> Bool {
  facts.traces.all(trace => trace.count(event => event == activity) == 1)
}

pub fn without(activities: [Int], gone: Int) -> List<Int> {
  activities.filter(activity => activity != gone)
}

// Each guest, with each group that qualifies as its host.
pub fn guests_and_hosts(facts: Facts) -> List<(List<Int>, List<Int>)> {
  (groups, loose) = (overlapping(facts), placement(facts).loose)
  singles: List<List<Int>> = loose.join([]).map(activity => [activity])
  var pairs = List<(List<Int>, List<Int>)>()
  for guest in groups.filter(group => not is_complete(facts, group)) + singles {
    for host in groups.filter(group => not group.has(guest[0]) and not loose.has(group)) {
      if qualifies(facts, host, guest) { pairs.push((guest, host)) }
    }
  }

  pairs
}

// Whether the activity has to share a branch with some other group than its own.
pub fn was_put_together(facts: Facts, activity: Int) -> Bool {
  groups = overlapping(facts)
  placement(facts).together.any(set => {
    set.has(activity) and not groups.any(group => set.all(member => group.has(member)))
  })
}
