// Finds the concurrent branches that are really one loop around concurrent work. An activity that
// can both begin and end a round overlaps with the way back too, so the graph makes it a branch of
// its own. Only the traces show that every round has it.

import ./follows { Follows }
import ./logs { Log }
import ./loop_cut
import ./partners { likely_partners }
import ./process { Operator }

// The positions of a loop's branches, in order, and the activities of its way back.
data Rework { members: List<Int>, way_back: Set<Int> }

// Returns the parts of a loop if all the branches make one. Otherwise they stay concurrent, and any
// that make a loop become one branch, which is split again when it's mined.
pub fn regrouped(log: Log, follows: Follows, branches: [List<Int>]) -> (Operator, List<List<Int>>) {
  var loops = Set<List<Int>>()
  for owner, partners in likely_partners(log, follows, branches) {
    rework = widest_rework(log, follows, branches, owner, partners.keys()) else continue
    if rework.members.size == branches.size {
      way_back = follows.nodes().filter(node => rework.way_back.has(follows.activities[node]))
      return (:loop, loop_cut.parts(follows, way_back))
    }

    loops.add(rework.members)
  }

  // A branch that's in every round of two loops stays beside both, so that no name decides.
  var claims = branches.map(_ => 0), leader = List.filled_by(branches.size, at => at)
  for at in loops.keys().join([]) { claims[at] += 1 }
  for members in loops {
    own = members.filter(at => claims[at] == 1)
    for at in own { leader[at] = own[0] }
  }

  var merged = Map<Int, List<Int>>()
  for at, branch in branches { merged.get_or_insert(leader[at], []).extend(branch) }
  (:concurrent, merged.values())
}

// The loop of a branch with all of its partners, or with all but one, or else with those that each
// make one with it. Trying every set of them could take ages.
fn widest_rework(
  log: Log,
  follows: Follows,
  branches: [List<Int>],
  owner: Int,
  partners: [Int],
) -> Rework? {
  if rework_of(log, follows, branches, owner, partners) is some(rework) { return rework }
  all_but_one = partners.filter_map(gone => {
    rework_of(log, follows, branches, owner, partners.filter(other => other != gone))
  })

  if all_but_one is [only] { return only }
  fitting = partners.filter(other => rework_of(log, follows, branches, owner, [other]) is not none)
  rework_of(log, follows, branches, owner, fitting)
}

// The loop that some branches make, if they split as one and every round has each of them.
fn rework_of(
  log: Log,
  follows: Follows,
  branches: [List<Int>],
  owner: Int,
  partners: [Int],
) -> Rework? {
  if partners.is_empty() { return none }
  members = ([owner] + partners).sorted()
  branch_of = follows.group_of_each_activity(members.map(at => copy branches[at]))
  own_log = logs.projected(log, activity => branch_of.has(activity))
  own = Follows.of(own_log)
  islands = loop_cut.ways_back(own).map(nodes => own.activities_at(nodes))

  // A way back that splits a round is left to an inner loop. If the others only split one between
  // them, the commonest is the outer loop's.
  whole = keeping_rounds_whole(own_log, branch_of, members.size, islands)
  most = try whole.map(way => way.events).max()
  for ways in [copy whole, whole.filter(way => way.events == most)] {
    way_back = ways.flat_map(way => way.activities)
    if ways.size == 1
        or not keeping_rounds_whole(own_log, branch_of, members.size, [way_back]).is_empty() {
      return Rework { members, way_back: Set.of(way_back) }
    }
  }

  none
}

data WayBack { activities: List<Int>, events: Int = 0, is_whole: Bool = true }

// Keeps the ways back that, each taken alone, have every branch in every round. A trace that has
// none of the branches has no rounds.
fn keeping_rounds_whole(
  log: Log,
  branch_of: Map<Int, Int>,
  branch_count: Size,
  candidates: [List<Int>],
) -> List<WayBack> {
  var ways = candidates.map(activities => WayBack { activities }), way_of = Map<Int, Int>()
  for way, activities in candidates {
    for activity in activities { way_of[activity] = way }
  }

  var branch_seen = List.filled(branch_count, -1)
  for trace in log {
    if trace.is_empty() { continue }
    branch_seen.fill(-1)
    var round_start = Map<Int, Int>()
    for now, activity in trace {
      if way_of.get(activity) is some(way) {
        start = round_start.get(way) else 0
        if start < now and branch_seen.any(seen => seen < start) { ways[way].is_whole = false }
        round_start[way] = now + 1
        ways[way].events += 1
      }

      branch_seen[branch_of[activity]] = now
    }

    if branch_seen.has(-1) { return [] }
    for way, start in round_start {
      if branch_seen.any(seen => seen < start) { ways[way].is_whole = false }
    }
  }

  ways.filter(way => way.is_whole)
}
