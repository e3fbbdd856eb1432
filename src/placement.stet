// Where the traces show that an activity belongs, which both the concurrent cut and the fallbacks
// keep to. Among groups that overlap, one that can't both begin and end a trace is a guest, and the
// traces show which other groups are its hosts.

import graph { UnionFind }

import ./follows { Follows, Group, GroupIndex, Node }
import ./logs { Activity, Log }

// The groups once each guest has joined its hosts, the nodes of the guests that found one, and the
// searches that found them.
pub type Placement {
  pub readonly groups: List<Group>,
  hosted: Set<Node> = Set(),
  searches: List<Search> = [],
}

// A position in a list of guests.
type GuestIndex = Int

// For each guest, the groups that are its hosts.
type Hosts = List<List<GroupIndex>>

data Search { groups: List<Group>, guests: List<Group>, hosts: Hosts }

pub fn Placement.of(log: Log, follows: Follows) -> Placement {
  Placement.among(log, follows, interleaved_groups(follows))
}

// The same, for a caller that has the interleaved groups already.
pub fn Placement.among(log: Log, follows: Follows, groups: [Group]) -> Placement {
  complete = groups.filter(group => follows.can_begin_and_end(group))
  guests = groups.filter(group => not follows.can_begin_and_end(group))
  var placement = Placement { groups: complete + guests }
  placement.place(log, follows, guests, Set())

  // A group with no host may hold rare activities of several branches, which just weren't seen side
  // by side. So each of its nodes becomes a guest too.
  hostless = Set.of(guests.filter(group => group.size > 1)).intersection(Set.of(placement.groups))
  if hostless.is_empty() { return placement }
  singles: List<Group> = hostless.keys().join([]).map(node => [node])
  placement.groups = placement.groups.filter(group => not hostless.has(group)) + singles
  placement.place(log, follows, guests + singles, Set.of(singles))
  placement
}

// Joins each guest to all of its hosts. Groups that are joined may be a host where neither was
// alone, so this goes on until nothing changes. A host is still one when it grows, so the order
// makes no difference, and nor do the names. One of the `singles` isn't a host by itself.
fn Placement.place(edit self, log: Log, follows: Follows, guests: [Group], singles: Set<Group>) {
  while not guests.is_empty() and @groups.size > 1 {
    decreases @groups.size

    groups = @groups.filter(group => not singles.has(group))
    hosts = hosts_of(log, follows, groups, guests)
    var links = List<Group>()
    for at, guest in guests {
      if hosts[at].is_empty() { continue }
      @hosted.extend(guest)
      links.push(guest + hosts[at].map(host => groups[host][0]))
    }

    fewer = joined(follows, @groups, links)
    if fewer.size >= @groups.size { break }
    @groups = fewer
    @searches.push(Search { groups, guests, hosts })
  }
}

pub fn Placement.has_host_for(self, node: Node) -> Bool { @hosted.has(node) }

// Whether some host wouldn't be one without the node.
pub fn Placement.relies_on(self, log: Log, follows: Follows, node: Node) -> Bool {
  @searches.any(search => {
    rest = search.groups.map(group => group.filter(other => other != node))
    hosts_among(log, follows, rest, search.guests, search.hosts) != search.hosts
  })
}

// Joins the groups whose nodes are listed together, in the order of their first ones.
fn joined(follows: Follows, groups: [Group], links: [Group]) -> List<Group> {
  var sets = UnionFind.new()
  for link in groups + links {
    for node in link { _ = sets.union(link[0], node) }
  }

  set_of = sets.labels(follows.activities.size)
  var by_set = Map<Size, Group>()
  for group in groups { by_set.get_or_insert(set_of[group[0]], []).extend(group) }
  by_set.values()
}

// Each guest's hosts, apart from a group that has all of it already.
fn hosts_of(log: Log, follows: Follows, groups: [Group], guests: [Group]) -> Hosts {
  group_of = follows.group_of_each_activity(groups)
  others = guests.map(guest => {
    homes = guest.map(node => group_of.get(follows.activities[node]))
    List.filled_by(groups.size, group => group).filter(group => homes.any(home => home != group))
  })

  hosts_among(log, follows, groups, guests, others)
}

// Keeps those of each guest's `hosts` that really are. A host does what the guest can't, in every
// trace that has the guest. If the guest never begins a trace, the host has begun before it first
// comes, and if it never ends one, the host goes on after it last comes.
fn hosts_among(
  log: Log,
  follows: Follows,
  groups: [Group],
  guests: [Group],
  take hosts: Hosts,
) -> Hosts {
  group_of = follows.group_of_each_activity(groups)
  var guests_with = Map<Activity, List<GuestIndex>>()
  for guest, nodes in guests {
    for node in nodes {
      guests_with.get_or_insert(follows.activities[node], []).push(guest)
    }
  }

  begins = guests.map(guest => follows.can_begin(guest))
  ends = guests.map(guest => follows.can_end(guest))

  // In a noisy log, a few traces rule out every host, and the rest needn't be read.
  var undecided = List.filled_by(guests.size, guest => guest)

  // Events are counted through the whole log, so these needn't be cleared for each trace.
  var now = 0, group_seen = groups.map(_ => -1), guest_seen = guests.map(_ => -1)
  for trace in log {
    while undecided.last() is some(guest) and hosts[guest].is_empty() { undecided.pop() }

    if undecided.is_empty() { break }
    start = now
    var need_later = List<GuestIndex>()
    for activity in trace {
      if guests_with.get(activity) is some(own) {
        for guest in own {
          if guest_seen[guest] < start {
            if not begins[guest] { hosts[guest].retain(group => group_seen[group] >= start) }
            if not ends[guest] { need_later.push(guest) }
          }

          guest_seen[guest] = now
        }
      }

      if group_of.get(activity) is some(group) { group_seen[group] = now }
      now += 1
    }

    for guest in need_later {
      hosts[guest].retain(group => group_seen[group] > guest_seen[guest])
    }
  }

  hosts
}

// Groups each node with those that it doesn't follow both ways round. Each test of a pair either
// places a node or finds an edge, so this takes linear time.
pub fn interleaved_groups(follows: Follows) -> List<Group> {
  var groups = List<Group>(), unplaced = follows.nodes().reversed()
  while unplaced.pop() is some(seed) {
    decreases unplaced.size

    spec total = unplaced.size + 1
    var group: Group = [seed], done = 0
    while group.get(done) is some(node) {
      decreases total - done

      var others = List<Node>()
      for at, other in unplaced {
        invariant group.size >= 1 and group.size + others.size + unplaced.size - at == total

        is_both_ways = follows.edges.has((node, other)) and follows.edges.has((other, node))
        if is_both_ways { others.push(other) } else { group.push(other) }
      }

      unplaced = others
      done += 1
    }

    groups.push(group)
  }

  groups
}
