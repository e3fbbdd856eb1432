// What to do with a log that has no cut. The fallbacks go from the most exact to the loosest, and
// each one sets an activity apart or shortens a trace, so that mining comes to an end.

import ./cuts { Cut }
import ./follows { Follows, Group, Node }
import ./logs { Activity, Log, has_step }
import ./strays { Census, stray_node }
import ./tangle { tangled_strays }

// How to split a log.
pub type Plan = cut(Cut) | repeat(Turns)

// A loop with a silent way back, whose turns end where one of `lasts` comes just before one of
// `firsts`.
pub data Turns { lasts: Set<Activity>, firsts: Set<Activity> }

// Whether the plan really divides the log: into parts that share no activity, or into turns.
pub spec fn Plan.fits(self, log: Log) -> Bool {
  match self {
    :cut(cut) => cuts.fits(log, cut.operator, cut.parts)
    :repeat(turns) => any last in turns.lasts {
      any first in turns.firsts { has_step(log, last, first) }
    }
  }
}

// The log mustn't have an empty trace, and it has to have one with two events or more.
pub fn choose(log: Log, follows: Follows) -> Plan {
  require not follows.edges.is_empty()
  claim if follows.describes(log) { result.fits(log) }

  (starts, ends, all) = (follows.starts(), follows.ends(), follows.nodes())
  if follows.always_restarts() { return repeat(follows, ends, starts) }
  if stray_cut(log, follows) is some(cut) { return :cut(cut) }
  if follows.restart_count() > 0 { return repeat(follows, ends, starts) }
  if follows.edges.any(((_, to)) => follows.is_start[to]) { return repeat(follows, all, starts) }

  // The permissive loop: any activity, any number of times.
  prove follows.edges.has(follows.edges.key_at(0))
  repeat(follows, all, all)
}

// Sets apart an activity that has no fixed place, if there is one.
fn stray_cut(log: Log, follows: Follows) -> Cut? {
  claim if follows.describes(log) and result is some(cut) {
    cuts.fits(log, cut.operator, cut.parts)
  }

  census = Census.of(log)

  // This shortcut only saves time. It takes the next several strays at once.
  several = tangled_strays(log, follows, census)
  if not several.is_empty() { return beside_the_rest(follows, several) }

  beside_the_rest(follows, [try stray_node(log, follows, census)])
}

// Gives each stray a concurrent branch of its own. One that's set apart alone comes after all the
// rest, so of several that are set apart in turn, the first comes last.
fn beside_the_rest(follows: Follows, in_turn: [Node]) -> Cut? {
  claim every log: Log {
    if follows.describes(log) and result is some(cut) { cuts.fits(log, cut.operator, cut.parts) }
  }

  is_stray = Set.of(in_turn)
  var groups: List<Group> = [follows.nodes().filter(node => not is_stray.has(node))]
  for stray in reverse in_turn { groups.push([stray]) }
  cuts.cut_of(follows, :concurrent, groups)
}

fn repeat(follows: Follows, lasts: [Node], firsts: [Node]) -> Plan {
  claim every log: Log {
    if follows.describes(log)
        and any (from, to) in follows.edges { lasts.has(from) and firsts.has(to) } {
      result.fits(log)
    }
  }

  :repeat(Turns {
    lasts: Set.of(follows.activities_at(lasts)),
    firsts: Set.of(follows.activities_at(firsts)),
  })
}
