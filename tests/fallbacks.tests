// Holds the choice of an activity to run beside the rest to its plain model.

import random

import ../src/cuts
import ../src/fallbacks
import ../src/follows { Follows }
import ./plain_facts { Facts, facts_of }
import ./plain_fallbacks {
  every_end_restarts, guests_and_hosts, is_once, strays_in_turn, was_put_together, without,
}
import ./plain_placement { qualifies }

// Those of some small, random logs for which the miner looks for a stray activity.
fn logs_with_no_cut(seed: u64) -> List<Facts> {
  var rng = random.new(seed)
  drawn = List.filled_by(20, _ => {
    (count, length) = (2 + rng.below(4), 2 + rng.below(12))
    facts_of(List.filled_by(1 + rng.below(5), _ => {
      List.filled_by(1 + rng.below(length), _ => rng.below(count))
    }))
  })

  drawn.filter(facts => {
    log = Set.of(facts.traces)
    not facts.edges.is_empty()
      and cuts.find(log, Follows.of(log)) is none
      and not every_end_restarts(facts)
  })
}

fn stray_in(facts: Facts) -> Int? {
  log = Set.of(facts.traces)
  :cut(cut) = fallbacks.choose(log, Follows.of(log)) else return none
  cut.parts[1].first()
}

test "a fallback takes no guest from its host, and nothing that the host relies on" (seed: u64) {
  for facts in logs_with_no_cut(seed) {
    stray = stray_in(facts) else continue
    for (guest, host) in guests_and_hosts(facts) {
      expect not guest.has(stray)
      expect qualifies(facts, without(host, stray), guest) or is_once(facts, stray)
    }
  }
}

test "a fallback only passes over an activity that was put together with others" (seed: u64) {
  for facts in logs_with_no_cut(seed) {
    var passed_over = strays_in_turn(facts)
    if stray_in(facts) is some(stray) {
      passed_over.truncate(passed_over.find(stray) else panic("{stray} isn't one of the choices"))
    }

    for activity in passed_over { expect was_put_together(facts, activity) }
  }
}
