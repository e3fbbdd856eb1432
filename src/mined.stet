// What a model holds: a process, and the labels that its numbers stand for.

import ./alphabet { Alphabet }
import ./logs { Log, occurs }
import ./miner
import ./process { Process }
import ./renumbering
import ./withdrawal

// `activities` has the labels in their own order, and the alphabet numbers them in the leaves'.
pub type Mined<Label: Key + Owned> {
  pub readonly activities: List<Label>,
  pub readonly alphabet: Frozen<Alphabet<Label>>,
  pub readonly process: Process,
}
  claim @alphabet.is_used_once_by(@process)
  claim every label: Label { @activities.has(label) == @alphabet.labels.has(label) }

Mined is Equal

pub fn Mined.of<Label: Ordered + Key + Copy + Owned>(variants: [List<Label>]) -> Mined<Label> {
  claim every variant in variants { result.process.allows(result.alphabet.numbered(variant)) }
  claim every label: Label {
    result.alphabet.labels.has(label) == any variant in variants { variant.has(label) }
  }

  alphabet = Alphabet.of(variants)
  var log: Log = Set()
  for at, variant in variants {
    invariant every number: Int {
      occurs(log, number) == any done in variants[..at] { alphabet.numbered(done).has(number) }
    }

    log.add(alphabet.numbers_of(variant))
  }

  prove every variant in variants {
    every label in variant { alphabet.labels.has(label) }
  }

  prove every number in 0..alphabet.labels.size { occurs(log, number) }
  prove every number: Int { occurs(log, number) == (0 <= number < alphabet.labels.size) }
  (process, by_leaf) = take renumbering.in_leaf_order(miner.mine(log), alphabet)
  Mined { activities: alphabet.labels, alphabet: Frozen.of(by_leaf), process }
}

// Keeps the runs that don't have the label, and just their activities. It's none if there are none.
pub fn Mined.without<Label: Key + Copy + Owned>(self, label: Label) -> Mined<Label>? {
  require @activities.has(label)
  claim every trace: List<Label> {
    (result is some(mined) and mined.process.allows(mined.alphabet.numbered(trace)))
      == (@process.allows(@alphabet.numbered(trace)) and not trace.has(label))
  }

  claim if result is some(mined) {
    not mined.activities.has(label) and every own in mined.activities { @activities.has(own) }
  }

  prove every trace: List<Label> {
    if @process.allows(@alphabet.numbered(trace)) {
      @alphabet.numbered(trace).has(@alphabet.number_of(label)) == trace.has(label)
    }
  }

  rest = try withdrawal.without(@process, @alphabet.number_of(label))
  (process, by_leaf) = take renumbering.in_leaf_order(rest, @alphabet)
  activities = @activities.filter(own => by_leaf.has(own))
  Mined { activities, alphabet: Frozen.of(by_leaf), process }
}
