// Facts about interleaved traces.

part of tree

proof fn either_way_round<Label: Key + Owned>(trace: [Label], a: [Label], b: [Label]) {
  claim interleaves(trace, a, b) == interleaves(trace, b, a)
}

// If a trace is `a` and `b` woven together and then with `c`, this is its `b` and `c` together.
spec fn regrouped<Label: Key + Owned>(
  trace: [Label],
  a_and_b: [Label],
  c: [Label],
  a: [Label],
  b: [Label],
) -> [Label] {
  require interleaves(trace, a_and_b, c), interleaves(a_and_b, a, b)
  claim interleaves(trace, a, result) and interleaves(result, b, c)

  if trace.size == 0 { return [] }
  if not begins_in_first(trace, a_and_b, c) {
    return [trace[0]] + regrouped(trace[1..], a_and_b, c[1..], a, b)
  }

  if begins_in_first(a_and_b, a, b) { return regrouped(trace[1..], a_and_b[1..], c, a[1..], b) }
  [trace[0]] + regrouped(trace[1..], a_and_b[1..], c, a, b[1..])
}

spec fn begins_in_first<T: Exact>(trace: [T], a: [T], b: [T]) -> Bool {
  trace.size > 0 and a.size > 0 and a[0] == trace[0] and interleaves(trace[1..], a[1..], b)
}

proof fn numbers_interleave<Label: Key + Owned>(
  trace: [Label],
  a: [Label],
  b: [Label],
  alphabet: Alphabet<Label>,
) {
  require interleaves(trace, a, b)
  claim interleaves(alphabet.numbered(trace), alphabet.numbered(a), alphabet.numbered(b))

  if trace.size > 0 {
    if begins_in_first(trace, a, b) {
      numbers_interleave(trace[1..], a[1..], b, alphabet)
    } else {
      numbers_interleave(trace[1..], a, b[1..], alphabet)
    }
  }
}

// If a trace's numbers are `a` and `b` woven together, these are its labels for each.
spec fn labeled<Label: Key + Owned>(
  trace: [Label],
  a: [Int],
  b: [Int],
  alphabet: Alphabet<Label>,
) -> ([Label], [Label]) {
  require interleaves(alphabet.numbered(trace), a, b)
  claim interleaves(trace, result.0, result.1)
  claim alphabet.numbered(result.0) == a and alphabet.numbered(result.1) == b

  if trace.size == 0 { return ([], []) }
  prove alphabet.numbered(trace[1..]) == alphabet.numbered(trace)[1..]
  if begins_in_first(alphabet.numbered(trace), a, b) {
    (in_a, in_b) = labeled(trace[1..], a[1..], b, alphabet)
    return ([trace[0]] + in_a, in_b)
  }

  (in_a, in_b) = labeled(trace[1..], a, b[1..], alphabet)
  (in_a, [trace[0]] + in_b)
}
