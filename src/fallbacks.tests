// The graph is a ring, which stays in one piece without any one activity. It starts at 1 to 4, and
// ends at 5 to 8.
const ring: List<List<Int>> = [[1, 5], [2, 5], [2, 6], [3, 6], [3, 7], [4, 7], [4, 8], [1, 8]]

fn fallback_with(trace: List<Int>) -> Plan {
  log = Set.of(ring + [trace])
  choose(log, Follows.of(log))
}

fn turns(lasts: [Int], firsts: [Int]) -> Plan {
  :repeat(Turns { lasts: Set.of(lasts), firsts: Set.of(firsts) })
}

test "a trace that starts over after an end is only split after ends" {
  expect fallback_with([1, 5, 2, 6]) == turns([5, 6, 7, 8], [1, 2, 3, 4])
}

test "a trace that starts over before an end is split before every start" {
  expect fallback_with([1, 2, 6]) == turns([1, 2, 3, 4, 5, 6, 7, 8], [1, 2, 3, 4])
}
