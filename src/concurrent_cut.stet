// Finds concurrent branches. Activities of different branches follow each other both ways round,
// and each branch can both begin and end a trace.

import graph { UnionFind }

import ./follows { Follows }
import ./logs { Log }

// Returns the nodes of each branch. There's only one branch if the log has no concurrent split.
pub fn branches(log: Log, follows: Follows) -> List<List<Int>> {
  groups = interleaved_groups(follows)
  complete = groups.filter(group => can_begin_and_end(follows, group))
  incomplete = groups.filter(group => not can_begin_and_end(follows, group))
  with_leftovers_placed(
    follows,
    with_guests_placed(log, follows, complete + incomplete, incomplete),
  )
}

// A guest is some nodes of one group that can't be a branch by themselves. This joins each guest's
// group to all of its hosts. Groups that are joined may be a host where neither was alone, so it
// goes on until nothing changes. A host is still one when it grows, so the order makes no
// difference, and nor do the names.
fn with_guests_placed(
  log: Log,
  follows: Follows,
  take groups: List<List<Int>>,
  guests: [List<Int>],
) -> List<List<Int>> {
  while not guests.is_empty() and may_split(follows, groups) {
    decreases groups.size

    var joined = UnionFind.new()
    for hosts in hosts_of(log, follows, groups, guests) {
      for host in hosts { _ = joined.union(hosts[0], host) }
    }

    fewer = merged(groups, joined.labels(groups.size))
    if fewer.size >= groups.size { break }
    groups = fewer
  }

  groups
}

// Joining groups can't make more of them begin or end traces, so a plain loop needs no search.
fn may_split(follows: Follows, groups: [List<Int>]) -> Bool {
  groups.count(group => can_begin(follows, group)) >= 2
    and groups.count(group => can_end(follows, group)) >= 2
}

// Joins the groups that have the same label, in the order of their first ones.
fn merged(groups: [List<Int>], labels: [Size]) -> List<List<Int>> {
  var by_label = Map<Size, List<Int>>()
  for at, group in groups { by_label.get_or_insert(labels[at], []).extend(group) }
  by_label.values()
}

// For each guest, the positions of its own group and of its hosts. A host does what the guest
// can't, in every trace that has the guest. If the guest never begins a trace, the host has begun
// before it first comes, and if it never ends one, the host goes on after it last comes.
fn hosts_of(
  log: Log,
  follows: Follows,
  groups: [List<Int>],
  guests: [List<Int>],
) -> List<List<Int>> {
  (group_of, guest_of) = (positions(follows, groups), positions(follows, guests))
  begins = guests.map(guest => can_begin(follows, guest))
  ends = guests.map(guest => can_end(follows, guest))
  var hosts = guests.map(_ => List.filled_by(groups.size, group => group))

  // Events are counted through the whole log, so these needn't be cleared for each trace.
  var now = 0, group_seen = groups.map(_ => -1), guest_seen = guests.map(_ => -1)
  for trace in log {
    start = now
    var unfinished = List<Int>()
    for activity in trace {
      // This comes first, so that a guest's own group is always kept.
      group_seen[group_of[activity]] = now
      if guest_of.get(activity) is some(guest) {
        if guest_seen[guest] < start {
          if not begins[guest] { hosts[guest].retain(group => group_seen[group] >= start) }
          if not ends[guest] { unfinished.push(guest) }
        }

        guest_seen[guest] = now
      }

      now += 1
    }

    for guest in unfinished {
      hosts[guest].retain(group => group_seen[group] >= guest_seen[guest])
    }
  }

  hosts
}

// The position of each activity's group, for the activities that are in one.
fn positions(follows: Follows, groups: [List<Int>]) -> Map<Int, Int> {
  var position = Map<Int, Int>()
  for at, group in groups {
    for node in group { position[follows.activities[node]] = at }
  }

  position
}

// The traces don't show where the groups that are still incomplete belong. They make one branch if
// together they can, and otherwise they join the first.
fn with_leftovers_placed(follows: Follows, take groups: List<List<Int>>) -> List<List<Int>> {
  var complete = List<List<Int>>(), leftovers = List<Int>()
  for group in take groups {
    if can_begin_and_end(follows, group) { complete.push(group) } else { leftovers.append(group) }
  }

  if complete.is_empty() or can_begin_and_end(follows, leftovers) {
    complete.push(leftovers)
  } else {
    complete[0].append(leftovers)
  }

  complete
}

fn can_begin_and_end(follows: Follows, nodes: [Int]) -> Bool {
  can_begin(follows, nodes) and can_end(follows, nodes)
}

fn can_begin(follows: Follows, nodes: [Int]) -> Bool { nodes.any(node => follows.is_start[node]) }

fn can_end(follows: Follows, nodes: [Int]) -> Bool { nodes.any(node => follows.is_end[node]) }

// Groups each node with those that it doesn't follow both ways round. Each test of a pair either
// places a node or finds an edge, so this takes linear time.
fn interleaved_groups(follows: Follows) -> List<List<Int>> {
  var groups = List<List<Int>>(), unplaced = follows.nodes().reversed()
  while unplaced.pop() is some(seed) {
    decreases unplaced.size

    spec total = unplaced.size + 1
    var group: List<Int> = [seed], done = 0
    while group.get(done) is some(node) {
      decreases total - done

      var others = List<Int>()
      for at, other in unplaced {
        invariant group.size >= 1 and group.size + others.size + unplaced.size - at == total

        is_both_ways = follows.edges.has((node, other)) and follows.edges.has((other, node))
        if is_both_ways { others.push(other) } else { group.push(other) }
      }

      unplaced = others
      done += 1
    }

    groups.push(group)
  }

  groups
}
