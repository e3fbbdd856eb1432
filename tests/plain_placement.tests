// A plain reading of README.md's rules for where an activity belongs among concurrent branches.

import ./plain_facts { Facts }

// The sets of activities that overlap with each other as concurrent branches do.
pub fn overlapping(facts: Facts) -> List<List<Int>> {
  joined(facts.activities.map(activity => [activity]), (left, right) => {
    not left.all(a => right.all(b => facts.edges.has((a, b)) and facts.edges.has((b, a))))
  })
}

// `together` has the sets of activities that have to share a branch. `loose` has the groups that
// no branch took whole, whose activities may be parted.
pub data Placement { together: List<List<Int>>, loose: List<List<Int>> }

// The textbook would put what can't be a branch by itself in any branch at all, but the miner goes
// by the traces.
pub fn placement(facts: Facts) -> Placement {
  groups = overlapping(facts)
  guests = groups.filter(group => not is_complete(facts, group))
  placed = joined(groups, (own, branch) => {
    guests.any(guest => own.has(guest[0]) and qualifies(facts, branch, guest))
  })

  loose = guests.filter(guest => guest.size > 1 and placed.has(guest))
  singles: List<List<Int>> = loose.join([]).map(activity => [activity])
  together = joined(placed.filter(set => not loose.has(set)) + singles, (own, branch) => {
    not singles.has(branch) and (guests + singles).any(guest => {
      guest.any(activity => own.has(activity)) and qualifies(facts, branch, guest)
    })
  })

  Placement { together, loose }
}

pub fn is_complete(facts: Facts, set: [Int]) -> Bool { facts.can_begin(set) and facts.can_end(set) }

pub fn qualifies(facts: Facts, branch: [Int], guest: [Int]) -> Bool {
  facts.traces.all(trace => {
    first = trace.find_where(activity => guest.has(activity)) else return true
    last = trace.find_last_where(activity => guest.has(activity)) else return true
    has_begun = trace[..first].any(activity => branch.has(activity))
    goes_on = trace[last + 1..].any(activity => branch.has(activity))
    if facts.can_end(guest) { return has_begun }
    if facts.can_begin(guest) { return goes_on }
    has_begun and goes_on
  })
}

// Joins two of the sets at a time, until no two belong together.
fn joined(sets: [List<Int>], belong: fn([Int], [Int]) -> Bool) -> List<List<Int>> {
  for one in sets {
    for other in sets.filter(set => set != one and belong(one, set)) {
      return joined(sets.filter(set => set != one and set != other) + [one + other], belong)
    }
  }

  copy sets
}

// Each set that can begin and end a trace is a branch. The rest make at most one more, since
// pairing them off would be a guess.
pub fn branch_count(facts: Facts, sets: [List<Int>]) -> Int {
  rest = sets.filter(set => not is_complete(facts, set))
  sets.size - rest.size + Int(is_complete(facts, rest.join([])))
}
