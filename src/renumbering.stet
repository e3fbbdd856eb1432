// Numbers a process's activities from left to right. Each branch then has an unbroken range of
// numbers, so a replay can go straight to an event's leaf, however many others there are.

part proofs/renumbering

import ./alphabet { Alphabet }
import ./process { Operator, Process, interleaves, join }

pub fn in_leaf_order<Label: Key + Copy + Owned>(
  process: Process,
  alphabet: Alphabet<Label>,
) -> (Process, Alphabet<Label>) {
  claim if alphabet.is_spelled_by(process) {
    result.1.is_spelled_by(result.0)
      and every label: Label { result.1.labels.has(label) == alphabet.labels.has(label) }
  }

  claim every trace: List<Label> {
    if trace.all(label => alphabet.labels.has(label)) and process.allows(alphabet.numbered(trace)) {
      result.0.allows(result.1.numbered(trace))
    }
  }

  var order = Set<Int>()
  add_leaves(process, edit order)
  by_leaf = alphabet.reordered(order)
  places = by_leaf.numbers_of(alphabet.labels)
  prove every trace: List<Label> {
    if trace.all(label => alphabet.labels.has(label)) {
      moved(alphabet.numbered(trace), places) == by_leaf.numbered(trace)
    }
  }

  renamed = renumbered(process, places)
  prove if alphabet.is_spelled_by(process) { by_leaf.is_spelled_by(renamed) } by {
    prove every label: Label { by_leaf.labels.has(label) == alphabet.labels.has(label) }
    same_labels_spelled(process, renamed, alphabet, by_leaf, places)
  }

  (renamed, by_leaf)
}

// allow(deep-input): the miner has already recursed as deep as the process goes.
fn add_leaves(process: Process, edit found: Set<Int>) {
  claim every activity: Int {
    found.has(activity) == ((old found).has(activity) or process.has(activity))
  }

  match process {
    :skip => {}
    :activity(own) => _ = found.add(own)
    :branch(branch) => {
      add_leaves(branch.left, edit found)
      add_leaves(branch.right, edit found)
    }
  }
}

// Gives each activity the number that's at its position in `places`.
// allow(deep-input): the miner has already recursed as deep as the process goes.
fn renumbered(process: Process, places: [Int]) -> Process {
  claim keeps_runs(process, result, places)
  claim keeps_counts(process, result, places)

  match process {
    :skip => :skip
    :activity(own) => :activity(places[own])
    :branch(branch) => {
      (left, right) = (renumbered(branch.left, places), renumbered(branch.right, places))
      prove keeps_runs(process, join(branch.operator, left, right), places) by {
        prove every trace: List<Int> {
          if process.allows(trace) {
            join(branch.operator, left, right).allows(moved(trace, places))
          }
        } by {
          branch_keeps_run(branch.operator, branch.left, branch.right, left, right, places, trace)
        }
      }

      join(branch.operator, left, right)
    }
  }
}
