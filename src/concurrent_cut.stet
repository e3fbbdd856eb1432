// Finds concurrent branches. The graph gives groups of activities that follow each other both ways
// round, but a branch also has to begin some trace and end some trace. A group that can't is a
// guest, and the traces show which other groups are its hosts.

import graph { UnionFind }

import ./follows { Follows }
import ./logs { Log }

// Returns the nodes of each branch. There's only one branch if the log has no concurrent split.
pub fn branches(log: Log, follows: Follows) -> List<List<Int>> {
  groups = interleaved_groups(follows)
  complete = groups.filter(group => can_begin_and_end(follows, group))
  incomplete = groups.filter(group => not can_begin_and_end(follows, group))
  placed = with_guests_placed(log, follows, complete + incomplete, incomplete)
  if not may_split(follows, placed) { return [follows.nodes()] }

  hostless = Set.of(incomplete.filter(group => group.size > 1)).intersection(Set.of(placed))
  settled = placed.filter(group => not hostless.has(group))
  with_leftovers_placed(follows, with_each_placed(log, follows, settled, hostless.keys().join([])))
}

// Joins each guest to all of its hosts. Groups that are joined may be a host where neither was
// alone, so this goes on until nothing changes. A host is still one when it grows, so the order
// makes no difference, and nor do the names.
fn with_guests_placed(
  log: Log,
  follows: Follows,
  take groups: List<List<Int>>,
  guests: [List<Int>],
) -> List<List<Int>> {
  while not guests.is_empty() and may_split(follows, groups) {
    decreases groups.size

    fewer = joined(groups, hosts_of(log, follows, groups, guests))
    if fewer.size >= groups.size { break }
    groups = fewer
  }

  groups
}

// A group with no host may hold rare activities of several branches, which just weren't seen side
// by side. So each of its nodes gets a turn as a guest. Those that still have no host come last.
fn with_each_placed(
  log: Log,
  follows: Follows,
  take groups: List<List<Int>>,
  nodes: [Int],
) -> List<List<Int>> {
  if nodes.is_empty() { return groups }
  hosts = hosts_of(log, follows, groups, nodes.map(node => [node]))
  var unplaced = List<List<Int>>()
  for at, node in nodes {
    if hosts[at].first() is some(host) { groups[host].push(node) } else { unplaced.push([node]) }
  }

  joined(groups, hosts) + unplaced
}

// Joining groups can't make more of them begin or end traces, so a plain loop needs no search.
fn may_split(follows: Follows, groups: [List<Int>]) -> Bool {
  groups.count(group => can_begin(follows, group)) >= 2
    and groups.count(group => can_end(follows, group)) >= 2
}

// Joins the groups whose positions are listed together, in the order of their first ones.
fn joined(groups: [List<Int>], links: [List<Int>]) -> List<List<Int>> {
  var sets = UnionFind.new()
  for link in links {
    for at in link { _ = sets.union(link[0], at) }
  }

  var by_set = Map<Size, List<Int>>()
  for at, set in sets.labels(groups.size) { by_set.get_or_insert(set, []).extend(groups[at]) }
  by_set.values()
}

// For each guest, the positions of its hosts, and of the group that it's in, if any. A host
// does what the guest can't, in every trace that has the guest. If the guest never begins a trace,
// the host has begun before it first comes, and if it never ends one, the host goes on after it
// last comes.
fn hosts_of(
  log: Log,
  follows: Follows,
  groups: [List<Int>],
  guests: [List<Int>],
) -> List<List<Int>> {
  (group_of, guest_of) = (positions(follows, groups), positions(follows, guests))
  begins = guests.map(guest => can_begin(follows, guest))
  ends = guests.map(guest => can_end(follows, guest))
  var hosts = guests.map(_ => List.filled_by(groups.size, group => group))

  // In a noisy log, a few traces rule out every host, and the rest needn't be read.
  own = guests.map(guest => group_of.get(follows.activities[guest[0]]))
  var undecided = List.filled_by(guests.size, guest => guest)

  // Events are counted through the whole log, so these needn't be cleared for each trace.
  var now = 0, group_seen = groups.map(_ => -1), guest_seen = guests.map(_ => -1)
  for trace in log {
    while undecided.last() is some(guest) and hosts[guest].all(group => group == own[guest]) {
      undecided.pop()
    }

    if undecided.is_empty() { break }
    start = now
    var need_later = List<Int>()
    for activity in trace {
      // This comes first, so that a guest's own group is always kept.
      if group_of.get(activity) is some(group) { group_seen[group] = now }
      if guest_of.get(activity) is some(guest) {
        if guest_seen[guest] < start {
          if not begins[guest] { hosts[guest].retain(group => group_seen[group] >= start) }
          if not ends[guest] { need_later.push(guest) }
        }

        guest_seen[guest] = now
      }

      now += 1
    }

    for guest in need_later {
      hosts[guest].retain(group => group_seen[group] >= guest_seen[guest])
    }
  }

  hosts
}

// The position of each activity's group, for the activities that are in one.
fn positions(follows: Follows, groups: [List<Int>]) -> Map<Int, Int> {
  var position = Map<Int, Int>()
  for at, group in groups {
    for node in group { position[follows.activities[node]] = at }
  }

  position
}

// The traces don't show where the groups that are still incomplete belong. They make one branch if
// together they can, and otherwise they join the first.
fn with_leftovers_placed(follows: Follows, take groups: List<List<Int>>) -> List<List<Int>> {
  var complete = List<List<Int>>(), leftovers = List<Int>()
  for group in take groups {
    if can_begin_and_end(follows, group) { complete.push(group) } else { leftovers.append(group) }
  }

  if complete.is_empty() or can_begin_and_end(follows, leftovers) {
    complete.push(leftovers)
  } else {
    complete[0].append(leftovers)
  }

  complete
}

fn can_begin_and_end(follows: Follows, nodes: [Int]) -> Bool {
  can_begin(follows, nodes) and can_end(follows, nodes)
}

fn can_begin(follows: Follows, nodes: [Int]) -> Bool { nodes.any(node => follows.is_start[node]) }

fn can_end(follows: Follows, nodes: [Int]) -> Bool { nodes.any(node => follows.is_end[node]) }

// Groups each node with those that it doesn't follow both ways round. Each test of a pair either
// places a node or finds an edge, so this takes linear time.
fn interleaved_groups(follows: Follows) -> List<List<Int>> {
  var groups = List<List<Int>>(), unplaced = follows.nodes().reversed()
  while unplaced.pop() is some(seed) {
    decreases unplaced.size

    spec total = unplaced.size + 1
    var group: List<Int> = [seed], done = 0
    while group.get(done) is some(node) {
      decreases total - done

      var others = List<Int>()
      for at, other in unplaced {
        invariant group.size >= 1 and group.size + others.size + unplaced.size - at == total

        is_both_ways = follows.edges.has((node, other)) and follows.edges.has((other, node))
        if is_both_ways { others.push(other) } else { group.push(other) }
      }

      unplaced = others
      done += 1
    }

    groups.push(group)
  }

  groups
}
