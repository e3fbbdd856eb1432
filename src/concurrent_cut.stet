// Finds concurrent branches. The graph gives groups of activities that follow each other both ways
// round, but a branch also has to begin some trace and end some trace. A group that can't is a
// guest, and the traces show which other groups are its hosts.

import graph { UnionFind }

import ./follows { Follows }
import ./logs { Log }

// The groups once each guest has joined its hosts, the nodes of the guests that found one, and the
// searches that found them.
pub type Placement {
  groups: List<List<Int>>,
  hosted: Set<Int> = Set(),
  searches: List<Search> = [],
}

// For each guest, `hosts` has positions in `groups`.
data Search { groups: List<List<Int>>, guests: List<List<Int>>, hosts: List<List<Int>> }

// Returns the nodes of each branch. There's only one branch if the log has no concurrent split.
pub fn branches(log: Log, follows: Follows) -> List<List<Int>> {
  groups = interleaved_groups(follows)
  if not may_split(follows, groups) { return [follows.nodes()] }
  with_leftovers_placed(follows, placement_of(log, follows, groups).groups)
}

pub fn Placement.of(log: Log, follows: Follows) -> Placement {
  placement_of(log, follows, interleaved_groups(follows))
}

fn placement_of(log: Log, follows: Follows, groups: [List<Int>]) -> Placement {
  complete = groups.filter(group => can_begin_and_end(follows, group))
  guests = groups.filter(group => not can_begin_and_end(follows, group))
  var placement = Placement { groups: complete + guests }
  placement.place(log, follows, guests, Set())

  // A group with no host may hold rare activities of several branches, which just weren't seen side
  // by side. So each of its nodes becomes a guest too.
  hostless = Set.of(guests.filter(group => group.size > 1)).intersection(Set.of(placement.groups))
  if hostless.is_empty() { return placement }
  singles: List<List<Int>> = hostless.keys().join([]).map(node => [node])
  placement.groups = placement.groups.filter(group => not hostless.has(group)) + singles
  placement.place(log, follows, guests + singles, Set.of(singles))
  placement
}

// Joins each guest to all of its hosts. Groups that are joined may be a host where neither was
// alone, so this goes on until nothing changes. A host is still one when it grows, so the order
// makes no difference, and nor do the names. One of the `singles` isn't a host by itself.
fn Placement.place(
  edit self,
  log: Log,
  follows: Follows,
  guests: [List<Int>],
  singles: Set<List<Int>>,
) {
  while not guests.is_empty() and @groups.size > 1 {
    decreases @groups.size

    groups = @groups.filter(group => not singles.has(group))
    hosts = hosts_of(log, follows, groups, guests)
    var links = List<List<Int>>()
    for at, guest in guests {
      if hosts[at].is_empty() { continue }
      @hosted.extend(guest)
      links.push(guest + hosts[at].map(host => groups[host][0]))
    }

    fewer = joined(follows, @groups, links)
    if fewer.size >= @groups.size { break }
    @groups = fewer
    @searches.push(Search { groups, guests, hosts })
  }
}

pub fn Placement.has_host_for(self, node: Int) -> Bool { @hosted.has(node) }

// Whether some host wouldn't be one without the node.
pub fn Placement.relies_on(self, log: Log, follows: Follows, node: Int) -> Bool {
  @searches.any(search => {
    rest = search.groups.map(group => group.filter(other => other != node))
    hosts_among(log, follows, rest, search.guests, search.hosts) != search.hosts
  })
}

// Joining groups can't make more of them begin or end traces, so a plain loop needs no search.
fn may_split(follows: Follows, groups: [List<Int>]) -> Bool {
  groups.count(group => can_begin(follows, group)) >= 2
    and groups.count(group => can_end(follows, group)) >= 2
}

// Joins the groups whose nodes are listed together, in the order of their first ones.
fn joined(follows: Follows, groups: [List<Int>], links: [List<Int>]) -> List<List<Int>> {
  var sets = UnionFind.new()
  for link in groups + links {
    for node in link { _ = sets.union(link[0], node) }
  }

  set_of = sets.labels(follows.activities.size)
  var by_set = Map<Size, List<Int>>()
  for group in groups { by_set.get_or_insert(set_of[group[0]], []).extend(group) }
  by_set.values()
}

// For each guest, the positions of its hosts, apart from a group that has all of it already.
fn hosts_of(
  log: Log,
  follows: Follows,
  groups: [List<Int>],
  guests: [List<Int>],
) -> List<List<Int>> {
  group_of = positions(follows, groups)
  others = guests.map(guest => {
    homes = guest.map(node => group_of.get(follows.activities[node]))
    List.filled_by(groups.size, group => group).filter(group => homes.any(home => home != group))
  })

  hosts_among(log, follows, groups, guests, others)
}

// Keeps those of each guest's `hosts` that really are. A host does what the guest can't, in every
// trace that has the guest. If the guest never begins a trace, the host has begun before it first
// comes, and if it never ends one, the host goes on after it last comes.
fn hosts_among(
  log: Log,
  follows: Follows,
  groups: [List<Int>],
  guests: [List<Int>],
  take hosts: List<List<Int>>,
) -> List<List<Int>> {
  group_of = positions(follows, groups)
  var guests_with = Map<Int, List<Int>>()
  for guest, nodes in guests {
    for node in nodes {
      guests_with.get_or_insert(follows.activities[node], []).push(guest)
    }
  }

  begins = guests.map(guest => can_begin(follows, guest))
  ends = guests.map(guest => can_end(follows, guest))

  // In a noisy log, a few traces rule out every host, and the rest needn't be read.
  var undecided = List.filled_by(guests.size, guest => guest)

  // Events are counted through the whole log, so these needn't be cleared for each trace.
  var now = 0, group_seen = groups.map(_ => -1), guest_seen = guests.map(_ => -1)
  for trace in log {
    while undecided.last() is some(guest) and hosts[guest].is_empty() { undecided.pop() }

    if undecided.is_empty() { break }
    start = now
    var need_later = List<Int>()
    for activity in trace {
      if guests_with.get(activity) is some(own) {
        for guest in own {
          if guest_seen[guest] < start {
            if not begins[guest] { hosts[guest].retain(group => group_seen[group] >= start) }
            if not ends[guest] { need_later.push(guest) }
          }

          guest_seen[guest] = now
        }
      }

      if group_of.get(activity) is some(group) { group_seen[group] = now }
      now += 1
    }

    for guest in need_later {
      hosts[guest].retain(group => group_seen[group] > guest_seen[guest])
    }
  }

  hosts
}

// The position of each activity's group, for the activities that are in one.
pub fn positions(follows: Follows, groups: [List<Int>]) -> Map<Int, Int> {
  var position = Map<Int, Int>()
  for at, group in groups {
    for node in group { position[follows.activities[node]] = at }
  }

  position
}

// The traces don't show where the groups that are still incomplete belong. They make one branch if
// together they can, and otherwise they join the first.
fn with_leftovers_placed(follows: Follows, take groups: List<List<Int>>) -> List<List<Int>> {
  var complete = List<List<Int>>(), leftovers = List<Int>()
  for group in take groups {
    if can_begin_and_end(follows, group) { complete.push(group) } else { leftovers.append(group) }
  }

  if complete.is_empty() or can_begin_and_end(follows, leftovers) {
    complete.push(leftovers)
  } else {
    complete[0].append(leftovers)
  }

  complete
}

fn can_begin_and_end(follows: Follows, nodes: [Int]) -> Bool {
  can_begin(follows, nodes) and can_end(follows, nodes)
}

fn can_begin(follows: Follows, nodes: [Int]) -> Bool { nodes.any(node => follows.is_start[node]) }

fn can_end(follows: Follows, nodes: [Int]) -> Bool { nodes.any(node => follows.is_end[node]) }

// Groups each node with those that it doesn't follow both ways round. Each test of a pair either
// places a node or finds an edge, so this takes linear time.
fn interleaved_groups(follows: Follows) -> List<List<Int>> {
  var groups = List<List<Int>>(), unplaced = follows.nodes().reversed()
  while unplaced.pop() is some(seed) {
    decreases unplaced.size

    spec total = unplaced.size + 1
    var group: List<Int> = [seed], done = 0
    while group.get(done) is some(node) {
      decreases total - done

      var others = List<Int>()
      for at, other in unplaced {
        invariant group.size >= 1 and group.size + others.size + unplaced.size - at == total

        is_both_ways = follows.edges.has((node, other)) and follows.edges.has((other, node))
        if is_both_ways { others.push(other) } else { group.push(other) }
      }

      unplaced = others
      done += 1
    }

    groups.push(group)
  }

  groups
}
