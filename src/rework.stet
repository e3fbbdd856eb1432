// Finds the concurrent branches that are really one loop around concurrent work. An activity that
// can both begin and end a round overlaps with the way back too, so the graph makes it a branch of
// its own. Only the traces show that every round has it.

import ./concurrent_cut { BranchIndex }
import ./follows { Follows, Group }
import ./logs { Activity, Log }
import ./loop_cut
import ./partners { likely_partners }
import ./process { Operator }

// A loop's branches, in order, and its way back.
data Rework { members: List<BranchIndex>, way_back: Set<Activity> }

// Returns the parts of a loop if all the branches make one. Otherwise they stay concurrent, and any
// that make a loop become one branch, which is split again when it's mined.
pub fn regrouped(log: Log, follows: Follows, branches: [Group]) -> (Operator, List<Group>) {
  var loops = Set<List<BranchIndex>>()
  for owner, partners in likely_partners(log, follows, branches) {
    rework = widest_rework(log, follows, branches, owner, partners.keys()) else continue
    if rework.members.size == branches.size { return (:loop, rework.parts(follows)) }
    loops.add(rework.members)
  }

  (:concurrent, merged(branches, without_shared(loops.keys())))
}

fn Rework.parts(self, follows: Follows) -> List<Group> {
  loop_cut.parts(follows, follows.nodes().filter(node => @way_back.has(follows.activities[node])))
}

// A branch that's in every round of two loops stays beside both, so that no name decides.
fn without_shared(loops: [List<BranchIndex>]) -> List<List<BranchIndex>> {
  var loop_count = Map<BranchIndex, Int>()
  for branch in loops.join([]) { loop_count.increment(branch) }
  loops.map(members => members.filter(branch => loop_count[branch] == 1))
}

// Makes one branch of each loop's members, in the place of the first.
fn merged(branches: [Group], loops: [List<BranchIndex>]) -> List<Group> {
  var leader = List.filled_by(branches.size, branch => branch)
  for members in loops {
    for branch in members { leader[branch] = members[0] }
  }

  var by_leader = Map<BranchIndex, Group>()
  for branch, nodes in branches { by_leader.get_or_insert(leader[branch], []).extend(nodes) }
  by_leader.values()
}

// The loop of a branch with all of its partners, or with all but one, or else with those that each
// make one with it. Trying every set of them could take ages.
fn widest_rework(
  log: Log,
  follows: Follows,
  branches: [Group],
  owner: BranchIndex,
  partners: [BranchIndex],
) -> Rework? {
  if rework_of(log, follows, branches, owner, partners) is some(rework) { return rework }
  all_but_one = partners.filter_map(gone => {
    rework_of(log, follows, branches, owner, partners.filter(other => other != gone))
  })

  if all_but_one is [only] { return only }
  fitting = partners.filter(other => rework_of(log, follows, branches, owner, [other]) is not none)
  rework_of(log, follows, branches, owner, fitting)
}

// The loop that some branches make, if they split as one and every round has each of them.
fn rework_of(
  log: Log,
  follows: Follows,
  branches: [Group],
  owner: BranchIndex,
  partners: [BranchIndex],
) -> Rework? {
  if partners.is_empty() { return none }
  members = ([owner] + partners).sorted()
  trial = Trial.of(log, follows, members.map(branch => copy branches[branch]))

  // A way back that splits a round is left to an inner loop. If the others only split one between
  // them, the commonest is the outer loop's.
  whole = trial.keeping_rounds_whole(trial.ways_back())
  way_back = try (trial.as_one_way_back(whole) else trial.as_one_way_back(commonest(whole)))
  Rework { members, way_back: Set.of(way_back) }
}

// The log of just the branches that are being tried as a loop. They're numbered afresh here.
data Trial { log: Log, branch_of: Map<Activity, BranchIndex>, branch_count: Size }

data WayBack { activities: List<Activity>, events: Int = 0, is_whole: Bool = true }

// A position in a list of ways back.
type WayIndex = Int

fn Trial.of(log: Log, follows: Follows, branches: [Group]) -> Trial {
  branch_of = follows.group_of_each_activity(branches)
  own_log = logs.projected(log, activity => branch_of.has(activity))
  Trial { log: own_log, branch_of, branch_count: branches.size }
}

// The ways back that its graph shows.
fn Trial.ways_back(self) -> List<List<Activity>> {
  follows = Follows.of(@log)
  loop_cut.ways_back(follows).map(nodes => follows.activities_at(nodes))
}

// Joins ways back that each keep the rounds whole, if there are any and they do so together too.
fn Trial.as_one_way_back(self, ways: [WayBack]) -> List<Activity>? {
  if ways.is_empty() { return none }
  together = ways.flat_map(way => way.activities)
  if ways.size > 1 and @keeping_rounds_whole([together]).is_empty() { return none }
  together
}

// Those with the most events, of which there are several if they tie.
fn commonest(ways: [WayBack]) -> List<WayBack> {
  most = ways.map(way => way.events).max()
  ways.filter(way => way.events == most)
}

// Keeps the ways back that, each taken alone, have every branch in every round. A trace that has
// none of the branches has no rounds.
fn Trial.keeping_rounds_whole(self, candidates: [List<Activity>]) -> List<WayBack> {
  var ways = candidates.map(activities => WayBack { activities })
  var way_of = Map<Activity, WayIndex>()
  for way, activities in candidates {
    for activity in activities { way_of[activity] = way }
  }

  var branch_seen = List.filled(@branch_count, -1), round_start = Map<WayIndex, Int>()
  for trace in @log {
    if trace.is_empty() { continue }
    branch_seen.fill(-1)
    round_start.clear()
    for now, activity in trace {
      if way_of.get(activity) is some(way) {
        start = round_start.get(way) else 0
        if start < now and branch_seen.any(seen => seen < start) { ways[way].is_whole = false }
        round_start[way] = now + 1
        ways[way].events += 1
      }

      branch_seen[@branch_of[activity]] = now
    }

    if branch_seen.has(-1) { return [] }
    for way, start in round_start {
      if branch_seen.any(seen => seen < start) { ways[way].is_whole = false }
    }
  }

  ways.filter(way => way.is_whole)
}
