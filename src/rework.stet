// Finds the concurrent branches that are really one loop around concurrent work. An activity that
// can both begin and end a round overlaps with the way back too, so the graph makes it a branch of
// its own. Only the traces show that every round has it.

import ./follows { Follows }
import ./logs { Log }
import ./loop_cut
import ./process { Operator }

// The positions of a loop's branches, in order, and the activities of its way back.
data Rework { members: List<Int>, way_back: Set<Int> }

// Returns the parts of a loop if all the branches make one. Otherwise they stay concurrent, and any
// that make a loop become one branch, which is split again when it's mined.
pub fn regrouped(log: Log, follows: Follows, branches: [List<Int>]) -> (Operator, List<List<Int>>) {
  var loops = Set<List<Int>>()
  for owner, partners in likely_partners(log, follows, branches) {
    rework = widest_rework(log, follows, branches, owner, partners.keys()) else continue
    if rework.members.size == branches.size {
      way_back = follows.nodes().filter(node => rework.way_back.has(follows.activities[node]))
      return (:loop, loop_cut.parts(follows, way_back))
    }

    loops.add(rework.members)
  }

  // A branch that's in every round of two loops stays beside both, so that no name decides.
  var claims = branches.map(_ => 0), leader = List.filled_by(branches.size, at => at)
  for at in loops.keys().join([]) { claims[at] += 1 }
  for members in loops {
    own = members.filter(at => claims[at] == 1)
    for at in own { leader[at] = own[0] }
  }

  var merged = Map<Int, List<Int>>()
  for at, branch in branches { merged.get_or_insert(leader[at], []).extend(branch) }
  (:concurrent, merged.values())
}

// For each branch that may hold a way back, the others that are in all of its rounds. No other can
// be in its loop, so most logs need only this one reading. A way back neither begins nor ends a
// trace, and comes next in its branch after something that does end one.
fn likely_partners(log: Log, follows: Follows, branches: [List<Int>]) -> Map<Int, Set<Int>> {
  is_inner = follows.nodes().map(node => follows.is_inner(node))
  if branches.size < 2 or not is_inner.has(true) { return Map() }
  var places = Map<Int, (Int, Int)>()
  for branch, nodes in branches {
    for node in nodes { places[follows.activities[node]] = (branch, node) }
  }

  // Events are counted through the whole log, so these needn't be cleared for each trace.
  var now = 0, node_seen = is_inner.map(_ => -1), branch_seen = branches.map(_ => -1)
  var latest = branches.map(nodes => nodes[0]), traces_with = branches.map(_ => List<Int>())
  var closes_branch = is_inner.map(_ => false)
  var in_every_round = Map<Int, List<Int>>()
  for trace in log {
    start = now
    var begun = List<Int>(), entered = List<Int>()
    for activity in trace {
      (branch, node) = places[activity]
      if branch_seen[branch] < start {
        begun.push(branch)
      } else if is_inner[node] and follows.is_end[latest[branch]] {
        round_start = max(node_seen[node], start)
        in_every_round
          .get_or_insert_by(node, () => List.filled_by(branches.size, at => at))
          .retain(other => other != branch and branch_seen[other] >= round_start)
        entered.push(node)
      }

      (node_seen[node], branch_seen[branch]) = (now, now)
      latest[branch] = node
      now += 1
    }

    for branch in begun {
      traces_with[branch].push(start)
      closes_branch[latest[branch]] = true
    }

    for node in entered {
      in_every_round[node].retain(other => branch_seen[other] > node_seen[node])
    }
  }

  // Each activity of a partner comes just before the way back, so it has to be able to end a round.
  may_join = branches.map(nodes => nodes.all(node => closes_branch[node]))
  var partners = Map<Int, Set<Int>>()
  for node, others in in_every_round {
    (owner, _) = places[follows.activities[node]]
    for other in others {
      if may_join[other] and traces_with[other] == traces_with[owner] {
        partners.get_or_insert(owner, Set()).add(other)
      }
    }
  }

  partners
}

// The loop of a branch with all of its partners, or with all but one, or else with those that each
// make one with it. Trying every set of them could take ages.
fn widest_rework(
  log: Log,
  follows: Follows,
  branches: [List<Int>],
  owner: Int,
  partners: [Int],
) -> Rework? {
  if rework_of(log, follows, branches, owner, partners) is some(rework) { return rework }
  all_but_one = partners.filter_map(gone => {
    rework_of(log, follows, branches, owner, partners.filter(other => other != gone))
  })

  if all_but_one is [only] { return only }
  fitting = partners.filter(other => rework_of(log, follows, branches, owner, [other]) is not none)
  rework_of(log, follows, branches, owner, fitting)
}

// The loop that some branches make, if they split as one and every round has each of them.
fn rework_of(
  log: Log,
  follows: Follows,
  branches: [List<Int>],
  owner: Int,
  partners: [Int],
) -> Rework? {
  if partners.is_empty() { return none }
  members = ([owner] + partners).sorted()
  branch_of = follows.group_of_each_activity(members.map(at => copy branches[at]))
  own_log = logs.projected(log, activity => branch_of.has(activity))
  own = Follows.of(own_log)
  islands = loop_cut.ways_back(own).map(nodes => own.activities_at(nodes))

  // A way back that splits a round is left to an inner loop. If the others only split one between
  // them, the commonest is the outer loop's.
  whole = keeping_rounds_whole(own_log, branch_of, members.size, islands)
  most = try whole.map(way => way.events).max()
  for ways in [copy whole, whole.filter(way => way.events == most)] {
    way_back = ways.flat_map(way => way.activities)
    if ways.size == 1
        or not keeping_rounds_whole(own_log, branch_of, members.size, [way_back]).is_empty() {
      return Rework { members, way_back: Set.of(way_back) }
    }
  }

  none
}

data WayBack { activities: List<Int>, events: Int = 0, is_whole: Bool = true }

// Keeps the ways back that, each taken alone, have every branch in every round. A trace that has
// none of the branches has no rounds.
fn keeping_rounds_whole(
  log: Log,
  branch_of: Map<Int, Int>,
  branch_count: Size,
  candidates: [List<Int>],
) -> List<WayBack> {
  var ways = candidates.map(activities => WayBack { activities }), way_of = Map<Int, Int>()
  for way, activities in candidates {
    for activity in activities { way_of[activity] = way }
  }

  var branch_seen = List.filled(branch_count, -1)
  for trace in log {
    if trace.is_empty() { continue }
    branch_seen.fill(-1)
    var round_start = Map<Int, Int>()
    for now, activity in trace {
      if way_of.get(activity) is some(way) {
        start = round_start.get(way) else 0
        if start < now and branch_seen.any(seen => seen < start) { ways[way].is_whole = false }
        round_start[way] = now + 1
        ways[way].events += 1
      }

      branch_seen[branch_of[activity]] = now
    }

    if branch_seen.has(-1) { return [] }
    for way, start in round_start {
      if branch_seen.any(seen => seen < start) { ways[way].is_whole = false }
    }
  }

  ways.filter(way => way.is_whole)
}
