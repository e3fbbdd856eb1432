// Why a process keeps its runs and its activities when they're given new numbers.

part of renumbering

spec fn moved(trace: [Int], places: [Int]) -> [Int] {
  trace.map(activity => places.get(activity) else activity)
}

spec fn keeps_runs(before: Process, after: Process, places: [Int]) -> Bool {
  every trace: List<Int> {
    if before.allows(trace) { after.allows(moved(trace, places)) }
  }
}

spec fn keeps_counts(before: Process, after: Process, places: [Int]) -> Bool {
  (every place: Int { not after.has(place) or places.has(place) })
    and if places.all_distinct(place => place) {
      every activity, place in places { after.count_of(place) == before.count_of(activity) }
    }
}

proof fn branch_keeps_run(
  operator: Operator,
  left: Process,
  right: Process,
  new_left: Process,
  new_right: Process,
  places: [Int],
  trace: List<Int>,
) {
  require keeps_runs(left, new_left, places), keeps_runs(right, new_right, places)
  claim if join(operator, left, right).allows(trace) {
    join(operator, new_left, new_right).allows(moved(trace, places))
  }

  decreases trace.size

  spec whole = moved(trace, places)
  match operator {
    :choice => {}
    :sequence => {
      prove every at in 0..=trace.size {
        moved(trace[..at], places) == whole[..at] and moved(trace[at..], places) == whole[at..]
      }
    }
    :concurrent => {
      prove every a: List<Int> {
        every b: List<Int> {
          if interleaves(trace, a, b) { interleaves(whole, moved(a, places), moved(b, places)) }
        }
      } by {
        moved_interleave(trace, a, b, places)
      }
    }
    :loop => {
      prove every again in 1..=trace.size {
        every at in 0..=again {
          if left.allows(trace[..at])
              and right.allows(trace[at..again])
              and join(:loop, left, right).allows(trace[again..]) {
            join(:loop, new_left, new_right).allows(whole)
          }
        }
      } by {
        branch_keeps_run(:loop, left, right, new_left, new_right, places, trace[again..])
        prove moved(trace[..at], places) == whole[..at]
        prove moved(trace[at..again], places) == whole[at..again]
      }
    }
  }
}

proof fn moved_interleave(trace: [Int], a: [Int], b: [Int], places: [Int]) {
  require interleaves(trace, a, b)
  claim interleaves(moved(trace, places), moved(a, places), moved(b, places))

  if trace.size > 0 {
    if a.size > 0 and a[0] == trace[0] and interleaves(trace[1..], a[1..], b) {
      moved_interleave(trace[1..], a[1..], b, places)
    } else {
      moved_interleave(trace[1..], a, b[1..], places)
    }
  }
}

proof fn same_labels_spelled<Label: Key + Owned>(
  process: Process,
  renamed: Process,
  alphabet: Alphabet<Label>,
  by_leaf: Alphabet<Label>,
  places: [Int],
) {
  require alphabet.is_spelled_by(process), places == by_leaf.numbered(alphabet.labels)
  require every label: Label { by_leaf.labels.has(label) == alphabet.labels.has(label) }
  require keeps_counts(process, renamed, places)
  claim by_leaf.is_spelled_by(renamed)

  prove every at, place in places {
    0 <= place < by_leaf.labels.size and by_leaf.labels[place] == alphabet.labels[at]
  }

  prove every place in 0..by_leaf.labels.size { renamed.count_of(place) == 1 }
}
