// Why a process keeps its runs and its activities when they're given new numbers.

part of renumbering

spec fn moved(trace: [Int], places: [Int]) -> [Int] {
  trace.map(activity => places.get(activity) else activity)
}

spec fn keeps_runs(before: Process, after: Process, places: [Int]) -> Bool {
  every trace: List<Int> {
    if before.allows(trace) { after.allows(moved(trace, places)) }
  }
}

// Whether the two have the same shape, and each activity has the number at its position in
// `places`.
spec fn is_renumbered(before: Process, after: Process, places: [Int]) -> Bool {
  claim if result {
    every activity: Int {
      if before.has(activity) { 0 <= activity < places.size }
    }
  }

  match before {
    :skip => after is :skip
    :activity(own) => 0 <= own < places.size and after is :activity(place) and place == places[own]
    :branch(a) => after is :branch(b)
      and a.operator == b.operator
      and is_renumbered(a.left, b.left, places)
      and is_renumbered(a.right, b.right, places)
  }
}

proof fn renumbering_keeps_runs(before: Process, after: Process, places: [Int]) {
  require is_renumbered(before, after, places)
  claim keeps_runs(before, after, places)

  if before is :branch(a) and after is :branch(b) {
    renumbering_keeps_runs(a.left, b.left, places)
    renumbering_keeps_runs(a.right, b.right, places)
    prove every trace: List<Int> {
      if before.allows(trace) { after.allows(moved(trace, places)) }
    } by {
      branch_keeps_run(a.operator, a.left, a.right, b.left, b.right, places, trace)
    }
  }
}

proof fn branch_keeps_run(
  operator: Operator,
  left: Process,
  right: Process,
  new_left: Process,
  new_right: Process,
  places: [Int],
  trace: List<Int>,
) {
  require keeps_runs(left, new_left, places), keeps_runs(right, new_right, places)
  claim if join(operator, left, right).allows(trace) {
    join(operator, new_left, new_right).allows(moved(trace, places))
  }

  decreases trace.size

  spec whole = moved(trace, places)
  match operator {
    :choice => {}
    :sequence => {
      prove every at in 0..=trace.size {
        moved(trace[..at], places) == whole[..at] and moved(trace[at..], places) == whole[at..]
      }
    }
    :concurrent => {
      prove every a: List<Int> {
        every b: List<Int> {
          if interleaves(trace, a, b) { interleaves(whole, moved(a, places), moved(b, places)) }
        }
      } by {
        moved_interleave(trace, a, b, places)
      }
    }
    :loop => {
      prove every again in 1..=trace.size {
        every at in 0..=again {
          if left.allows(trace[..at])
              and right.allows(trace[at..again])
              and join(:loop, left, right).allows(trace[again..]) {
            join(:loop, new_left, new_right).allows(whole)
          }
        }
      } by {
        branch_keeps_run(:loop, left, right, new_left, new_right, places, trace[again..])
        prove moved(trace[..at], places) == whole[..at]
        prove moved(trace[at..again], places) == whole[at..again]
      }
    }
  }
}

proof fn moved_interleave(trace: [Int], a: [Int], b: [Int], places: [Int]) {
  require interleaves(trace, a, b)
  claim interleaves(moved(trace, places), moved(a, places), moved(b, places))

  if trace.size > 0 {
    if a.size > 0 and a[0] == trace[0] and interleaves(trace[1..], a[1..], b) {
      moved_interleave(trace[1..], a[1..], b, places)
    } else {
      moved_interleave(trace[1..], a, b[1..], places)
    }
  }
}

proof fn renumbering_keeps_traces<Label: Key + Owned>(
  before: Process,
  after: Process,
  from: Alphabet<Label>,
  to: Alphabet<Label>,
) {
  spec places = to.numbered(from.labels)

  require is_renumbered(before, after, places)

  claim every trace: List<Label> {
    if before.allows(from.numbered(trace)) { after.allows(to.numbered(trace)) }
  } by {
    renumbering_keeps_runs(before, after, places)
    prove every number in from.numbered(trace) { before.has(number) } by {
      if not before.has(number) { run_has_no_other(before, from.numbered(trace), number) }
    }

    prove moved(from.numbered(trace), places) == to.numbered(trace)
  }
}

proof fn can_be_undone(before: Process, after: Process, places: [Int], back: [Int]) {
  require is_renumbered(before, after, places)
  require every place, activity in back {
    0 <= activity < places.size and places[activity] == place
  }

  require every activity in 0..places.size {
    if before.has(activity) {
      0 <= places[activity] < back.size and back[places[activity]] == activity
    }
  }

  claim is_renumbered(after, before, back)
  claim every place, activity in back { after.count_of(place) == before.count_of(activity) }

  if before is :branch(a) and after is :branch(b) {
    can_be_undone(a.left, b.left, places, back)
    can_be_undone(a.right, b.right, places, back)
  }
}

proof fn nothing_is_lost<Label: Key + Owned>(
  process: Process,
  renamed: Process,
  alphabet: Alphabet<Label>,
  by_leaf: Alphabet<Label>,
) {
  spec places = by_leaf.numbered(alphabet.labels)
  spec back = alphabet.numbered(by_leaf.labels)

  require is_renumbered(process, renamed, places)
  require every label: Label {
    by_leaf.labels.has(label) == process.has(alphabet.number_of(label))
  }

  claim if every number: Int { process.count_of(number) <= 1 } { by_leaf.is_used_once_by(renamed) }
  claim every trace: List<Label> {
    renamed.allows(by_leaf.numbered(trace)) == process.allows(alphabet.numbered(trace))
  }

  can_be_undone(process, renamed, places, back)
  renumbering_keeps_traces(process, renamed, alphabet, by_leaf)

  // Numbering it back keeps every trace too, so none was added.
  renumbering_keeps_traces(renamed, process, by_leaf, alphabet)
}
