// Why a tree allows just what its process does, though it has labels and merges nested operators.

part of tree

spec fn allow_all<Label: Key + Owned>(
  operator: Operator,
  children: [Tree<Label>],
  trace: [Label],
) -> Bool {
  match operator {
    :sequence => allow_in_turn(children, trace)
    :choice => allow_one(children, trace)
    :concurrent | :loop => allow_woven(children, trace)
  }
}

// Whether a node with these children would allow just what the process does.
spec fn stand_for<Label: Key + Owned>(
  operator: Operator,
  children: [Tree<Label>],
  process: Process,
  alphabet: Alphabet<Label>,
) -> Bool {
  every trace: List<Label> {
    allow_all(operator, children, trace) == process.allows(alphabet.numbered(trace))
  }
}

proof fn only_child<Label: Key + Owned>(operator: Operator, child: Tree<Label>) {
  claim every trace: List<Label> { allow_all(operator, [child], trace) == child.allows(trace) } by {
    woven_with_nothing(trace)
  }
}

spec fn agrees<Label: Key + Owned>(
  tree: Tree<Label>,
  process: Process,
  alphabet: Alphabet<Label>,
) -> Bool {
  every trace: List<Label> {
    tree.allows(trace) == process.allows(alphabet.numbered(trace))
  }
}

proof fn loops_agree<Label: Key + Owned>(
  body: Tree<Label>,
  way_back: Tree<Label>,
  left: Process,
  right: Process,
  alphabet: Alphabet<Label>,
) {
  require agrees(body, left, alphabet), agrees(way_back, right, alphabet)
  claim every trace: List<Label> {
    Tree.loop(body, way_back).allows(trace)
      == join(:loop, left, right).allows(alphabet.numbered(trace))
  } by {
    loops_agree_on(body, way_back, left, right, alphabet, trace)
  }
}

proof fn loops_agree_on<Label: Key + Owned>(
  body: Tree<Label>,
  way_back: Tree<Label>,
  left: Process,
  right: Process,
  alphabet: Alphabet<Label>,
  trace: List<Label>,
) {
  spec shown = Tree.loop(body, way_back)
  spec whole = join(:loop, left, right)
  spec numbers = alphabet.numbered(trace)

  require trace.size <= max_events, agrees(body, left, alphabet), agrees(way_back, right, alphabet)

  claim shown.allows(trace) == whole.allows(numbers)

  decreases trace.size

  prove every again in 1..=trace.size {
    shown.allows(trace[again..]) == whole.allows(numbers[again..])
  } by {
    loops_agree_on(body, way_back, left, right, alphabet, trace[again..])
    prove alphabet.numbered(trace[again..]) == numbers[again..]
  }

  prove every at in 0..=trace.size { body.allows(trace[..at]) == left.allows(numbers[..at]) }

  prove every again in 1..=trace.size {
    every at in 0..=again {
      way_back.allows(trace[at..again]) == right.allows(numbers[at..again])
    }
  }
}

proof fn joined_lists_agree<Label: Key + Owned>(
  operator: Operator,
  first: [Tree<Label>],
  second: [Tree<Label>],
  left: Process,
  right: Process,
  alphabet: Alphabet<Label>,
) {
  require operator != :loop
  require stand_for(operator, first, left, alphabet), stand_for(operator, second, right, alphabet)
  claim stand_for(operator, first + second, join(operator, left, right), alphabet)

  prove every trace: List<Label> {
    allow_all(operator, first + second, trace)
      == join(operator, left, right).allows(alphabet.numbered(trace))
  } by {
    if operator == :choice { choices_join(first, second, trace) }
    if operator == :sequence { sequences_agree(first, second, left, right, alphabet, trace) }
    if operator == :concurrent { branches_agree(first, second, left, right, alphabet, trace) }
  }
}

proof fn choices_join<Label: Key + Owned>(
  first: [Tree<Label>],
  second: [Tree<Label>],
  trace: [Label],
) {
  claim allow_one(first + second, trace) == (allow_one(first, trace) or allow_one(second, trace))

  if first.size > 0 { choices_join(first[1..], second, trace) }
}

proof fn sequences_agree<Label: Key + Owned>(
  first: [Tree<Label>],
  second: [Tree<Label>],
  left: Process,
  right: Process,
  alphabet: Alphabet<Label>,
  trace: [Label],
) {
  spec numbers = alphabet.numbered(trace)

  require trace.size <= max_events
  require stand_for(:sequence, first, left, alphabet), stand_for(:sequence, second, right, alphabet)

  claim allow_in_turn(first + second, trace) == join(:sequence, left, right).allows(numbers)

  sequence_splits(first, second, trace)
  prove every at in 0..=trace.size {
    (allow_in_turn(first, trace[..at]) and allow_in_turn(second, trace[at..]))
      == (left.allows(numbers[..at]) and right.allows(numbers[at..]))
  }

  prove every at in 0..=trace.size {
    if left.allows(numbers[..at]) and right.allows(numbers[at..]) {
      allow_in_turn(first + second, trace)
    }
  } by {
    sequences_join(first, second, trace, at)
  }
}

proof fn sequences_join<Label: Key + Owned>(
  first: [Tree<Label>],
  second: [Tree<Label>],
  trace: [Label],
  at: Int,
) {
  require 0 <= at <= trace.size,
    allow_in_turn(first, trace[..at]),
    allow_in_turn(second, trace[at..])
  claim allow_in_turn(first + second, trace)
  decreases first.size

  if first.size > 0 {
    prove every end in 0..=at {
      if first[0].allows(trace[..at][..end]) and allow_in_turn(first[1..], trace[..at][end..]) {
        allow_in_turn(first + second, trace)
      }
    } by {
      sequences_join(first[1..], second, trace[end..], at - end)
    }
  }
}

spec fn splits_in_turn<Label: Key + Owned>(
  first: [Tree<Label>],
  second: [Tree<Label>],
  trace: [Label],
) -> Bool {
  any at in 0..=trace.size {
    allow_in_turn(first, trace[..at]) and allow_in_turn(second, trace[at..])
  }
}

proof fn sequence_splits<Label: Key + Owned>(
  first: [Tree<Label>],
  second: [Tree<Label>],
  trace: [Label],
) {
  claim if allow_in_turn(first + second, trace) { splits_in_turn(first, second, trace) }
  decreases first.size

  if first.size > 0 {
    prove every end in 0..=trace.size {
      if first[0].allows(trace[..end]) and allow_in_turn(first[1..] + second, trace[end..]) {
        splits_in_turn(first, second, trace)
      }
    } by {
      sequence_splits(first[1..], second, trace[end..])
    }
  }
}

proof fn branches_agree<Label: Key + Owned>(
  first: [Tree<Label>],
  second: [Tree<Label>],
  left: Process,
  right: Process,
  alphabet: Alphabet<Label>,
  trace: [Label],
) {
  spec numbers = alphabet.numbered(trace)
  spec whole = join(:concurrent, left, right)

  require trace.size <= max_events
  require stand_for(:concurrent, first, left, alphabet),
    stand_for(:concurrent, second, right, alphabet)

  claim allow_woven(first + second, trace) == whole.allows(numbers)

  branches_split(first, second, trace)
  prove every a: List<Label> {
    every b: List<Label> {
      if interleaves(trace, a, b) and allow_woven(first, a) and allow_woven(second, b) {
        whole.allows(numbers)
      }
    }
  } by {
    numbers_interleave(trace, a, b, alphabet)
  }

  prove every a: List<Int> {
    every b: List<Int> {
      if interleaves(numbers, a, b) and left.allows(a) and right.allows(b) {
        allow_woven(first + second, trace)
      }
    }
  } by {
    (in_first, in_second) = labeled(trace, a, b, alphabet)
    branches_join(first, second, trace, in_first, in_second)
  }
}

proof fn branches_join<Label: Key + Owned>(
  first: [Tree<Label>],
  second: [Tree<Label>],
  trace: [Label],
  in_first: [Label],
  in_second: [Label],
) {
  require trace.size <= max_events, interleaves(trace, in_first, in_second)
  require allow_woven(first, in_first), allow_woven(second, in_second)
  claim allow_woven(first + second, trace)
  decreases first.size

  if first.size > 0 {
    prove every a: List<Label> {
      every b: List<Label> {
        if interleaves(in_first, a, b) and first[0].allows(a) and allow_woven(first[1..], b) {
          allow_woven(first + second, trace)
        }
      }
    } by {
      rest = regrouped(trace, in_first, in_second, a, b)
      branches_join(first[1..], second, rest, b, in_second)
    }
  } else {
    woven_with_nothing(trace)
  }
}

spec fn splits_woven<Label: Key + Owned>(
  first: [Tree<Label>],
  second: [Tree<Label>],
  trace: [Label],
) -> Bool {
  any a: List<Label> {
    any b: List<Label> {
      interleaves(trace, a, b) and allow_woven(first, a) and allow_woven(second, b)
    }
  }
}

proof fn branches_split<Label: Key + Owned>(
  first: [Tree<Label>],
  second: [Tree<Label>],
  trace: [Label],
) {
  require trace.size <= max_events
  claim if allow_woven(first + second, trace) { splits_woven(first, second, trace) }
  decreases first.size

  if first.size > 0 {
    prove every a: List<Label> {
      every rest: List<Label> {
        if interleaves(trace, a, rest)
            and first[0].allows(a)
            and allow_woven(first[1..] + second, rest) {
          splits_woven(first, second, trace)
        }
      }
    } by {
      branches_split(first[1..], second, rest)
      prove every b: List<Label> {
        every c: List<Label> {
          if interleaves(rest, b, c) and allow_woven(first[1..], b) and allow_woven(second, c) {
            splits_woven(first, second, trace)
          }
        }
      } by {
        in_first = regrouped(trace, rest, a, c, b)
        either_way_round(trace, c, in_first)
        either_way_round(in_first, b, a)
      }
    }
  } else {
    woven_with_nothing(trace)
  }
}
