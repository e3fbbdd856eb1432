// Numbers a process's activities from left to right. Each branch then has an unbroken range of
// numbers, so a replay can go straight to an event's leaf, however many others there are.

part proofs/renumbering

import ./alphabet { Alphabet }
import ./process { Operator, Process, interleaves, join, run_has_no_other }

// The new alphabet has only the labels of the process's activities.
pub fn in_leaf_order<Label: Key + Copy + Owned>(
  process: Process,
  alphabet: Alphabet<Label>,
) -> (Process, Alphabet<Label>) {
  claim every label: Label {
    result.1.labels.has(label) == process.has(alphabet.number_of(label))
  }

  claim if every number: Int { process.count_of(number) <= 1 } {
    result.1.is_used_once_by(result.0)
  }

  claim every trace: List<Label> {
    result.0.allows(result.1.numbered(trace)) == process.allows(alphabet.numbered(trace))
  }

  var order = Set<Int>()
  add_leaves(process, edit order)
  by_leaf = alphabet.reordered(order)
  renamed = renumbered(process, by_leaf.numbers_of(alphabet.labels))
  proof nothing_is_lost(process, renamed, alphabet, by_leaf)
  (renamed, by_leaf)
}

// allow(deep-input): the miner has already recursed as deep as the process goes.
fn add_leaves(process: Process, edit found: Set<Int>) {
  claim every activity: Int {
    found.has(activity) == ((old found).has(activity) or process.has(activity))
  }

  match process {
    :skip => {}
    :activity(own) => _ = found.add(own)
    :branch(branch) => {
      add_leaves(branch.left, edit found)
      add_leaves(branch.right, edit found)
    }
  }
}

// Gives each activity the number that's at its position in `places`.
// allow(deep-input): the miner has already recursed as deep as the process goes.
fn renumbered(process: Process, places: [Int]) -> Process {
  claim is_renumbered(process, result, places)

  match process {
    :skip => :skip
    :activity(own) => :activity(places[own])
    :branch(branch) =>
      join(branch.operator, renumbered(branch.left, places), renumbered(branch.right, places))
  }
}
