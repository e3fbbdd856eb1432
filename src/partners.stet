// Narrows down which concurrent branches may make a loop together. Most logs have none, and this
// tells that from one reading, where trying a loop takes several.

import ./concurrent_cut { BranchIndex }
import ./follows { Follows, Group, Node }
import ./logs { Activity, Log }

// For each branch that may own a way back, the only others that can be in its loop. Such a partner
// is in every round, is in just the traces that the owner is in, and can end with any of its nodes.
pub fn likely_partners(
  log: Log,
  follows: Follows,
  branches: [Group],
) -> Map<BranchIndex, Set<BranchIndex>> {
  if branches.size < 2 or not follows.nodes().any(node => follows.is_inner(node)) { return Map() }
  branched = BranchedLog.of(log, follows, branches)
  in_every_round = branched.in_every_round(follows)
  if in_every_round.all((_, others) => others.is_empty()) { return Map() }

  // Each activity of a partner comes just before the way back, so it has to be able to end a round.
  ends_branch = branched.ends_its_branch()
  may_join = branches.map(nodes => nodes.all(node => ends_branch[node]))
  traces_with = branched.traces_with_each_branch()

  var partners = Map<BranchIndex, Set<BranchIndex>>()
  for way_back, others in in_every_round {
    owner = branched.branch_of[way_back]
    for other in others {
      if may_join[other] and traces_with[other] == traces_with[owner] {
        partners.get_or_insert(owner, Set()).add(other)
      }
    }
  }

  partners
}

// A log with nodes in place of its activities, and the branch that each node is in.
data BranchedLog { traces: List<List<Node>>, branch_of: List<BranchIndex>, branch_count: Size }

fn BranchedLog.of(log: Log, follows: Follows, branches: [Group]) -> BranchedLog {
  var node_of = Map<Activity, Node>()
  for node, activity in follows.activities { node_of[activity] = node }
  BranchedLog {
    traces: log.map(trace => trace.map(activity => node_of[activity])),
    branch_of: follows.group_of_each_node(branches),
    branch_count: branches.size,
  }
}

// For each node that may begin a way back, the other branches that are in all the rounds before and
// after it. Such a node is inner, and comes next in its branch after something that ends a trace.
fn BranchedLog.in_every_round(self, follows: Follows) -> Map<Node, List<BranchIndex>> {
  is_inner = follows.nodes().map(node => follows.is_inner(node))
  var others = Map<Node, List<BranchIndex>>(), ways_back = List<Node>()

  // Events are counted through the whole log, so these needn't be cleared for each trace.
  var now = 0, node_seen = @branch_of.map(_ => -1), branch_seen = List.filled(@branch_count, -1)
  for trace in @traces {
    start = now
    ways_back.clear()
    for node in trace {
      branch = @branch_of[node]
      if is_inner[node]
          and trace.get(branch_seen[branch] - start) is some(previous_in_branch)
          and follows.is_end[previous_in_branch] {
        round_start = max(node_seen[node], start)
        others
          .get_or_insert_by(node, () => List.filled_by(@branch_count, at => at))
          .retain(other => other != branch and branch_seen[other] >= round_start)
        ways_back.push(node)
      }

      (node_seen[node], branch_seen[branch]) = (now, now)
      now += 1
    }

    // The last round goes on to the trace's end.
    for node in ways_back {
      others[node].retain(other => branch_seen[other] > node_seen[node])
    }
  }

  others
}

// For each node, whether some trace has nothing more of its branch after it.
fn BranchedLog.ends_its_branch(self) -> List<Bool> {
  var is_last = @branch_of.map(_ => false), ended_in = List.filled(@branch_count, -1)
  for position, trace in @traces {
    for node in reverse trace {
      if ended_in[@branch_of[node]] != position {
        ended_in[@branch_of[node]] = position
        is_last[node] = true
      }
    }
  }

  is_last
}

// For each branch, the positions of the traces that have it.
fn BranchedLog.traces_with_each_branch(self) -> List<List<Int>> {
  var traces_with = List.filled(@branch_count, List<Int>())
  for position, trace in @traces {
    for node in trace {
      edit own = traces_with[@branch_of[node]]
      if own.last() != position { own.push(position) }
    }
  }

  traces_with
}
