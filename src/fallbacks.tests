// The graph is a ring, which stays in one piece without any one activity. It starts at 1 to 4, and
// ends at 5 to 8.
const ring: List<List<Int>> = [[1, 5], [2, 5], [2, 6], [3, 6], [3, 7], [4, 7], [4, 8], [1, 8]]

fn fallback_with(trace: List<Int>) -> Plan {
  log = Set.of(ring + [trace])
  choose(log, Follows.of(log))
}

fn turns(lasts: [Int], firsts: [Int]) -> Plan {
  :repeat(Turns { lasts: Set.of(lasts), firsts: Set.of(firsts) })
}

test "a trace that starts over after an end is only split after ends" {
  expect fallback_with([1, 5, 2, 6]) == turns([5, 6, 7, 8], [1, 2, 3, 4])
}

test "a trace that starts over before an end is split before every start" {
  expect fallback_with([1, 2, 6]) == turns([1, 2, 3, 4, 5, 6, 7, 8], [1, 2, 3, 4])
}

const stray = 99

// Some busy activities run in any order, and then the last of a trace's own. The stray one comes
// before or after them all, which ties the log in a knot that only its removal undoes.
fn knot_with(busy: Size) -> Log {
  all = List.filled_by(busy, at => at + 1)
  var log: Log = Set.of([[stray] + all + [50], all + [50, stray]])
  for first in all {
    for second in all.filter(other => other != first) {
      log.add([first, second] + all.filter(other => other != first and other != second) + [50])
    }
  }

  log
}

fn set_apart(log: Log) -> Int? {
  :cut(cut) = choose(log, Follows.of(log)) else return none
  cut.parts[1].first()
}

test "the eight activities with the most neighbors are tried as the stray one, and no more" {
  // The stray activity has fewer neighbors than the busy ones, and than 50.
  for busy in 4..=6 { expect set_apart(knot_with(busy)) == stray }

  // It's ninth now, so the busiest of those that every trace has once is taken.
  expect set_apart(knot_with(7)) == 1
}

test "a stray activity is found among many that have fewer neighbors" {
  steps = List.filled_by(30, at => at)
  var log: Log = Set.of([steps])
  for at in [0, 10, 20, 30] { log.add(steps[..at] + [stray] + steps[at..]) }
  expect set_apart(log) == stray
}
