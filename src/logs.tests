fn halves_of(left: [List<Int>], right: [List<Int>]) -> Halves {
  Halves { left: Set.of(left), right: Set.of(right) }
}

const ones_and_twos: Set<Int> = Set.of([1, 2])

test "a choice sends each whole trace one way" {
  log: Log = Set.of([[1, 2], [3], [2]])
  expect split(log, :choice, ones_and_twos) == halves_of([[1, 2], [2]], [[3]])
}

test "a sequence cuts each trace once, and either piece may be empty" {
  log: Log = Set.of([[1, 2, 3], [3, 4], [2]])
  expect split(log, :sequence, ones_and_twos) == halves_of([[1, 2], [], [2]], [[3], [3, 4], []])
}

test "concurrent branches each keep their own activities" {
  log: Log = Set.of([[1, 3, 2], [3, 1, 4, 2]])
  expect split(log, :concurrent, ones_and_twos) == halves_of([[1, 2]], [[3], [3, 4]])
}

test "a loop cuts a trace into turns and ways back" {
  log: Log = Set.of([[1, 2, 3, 4, 1, 3, 2]])
  expect split(log, :loop, ones_and_twos) == halves_of([[1, 2], [1], [2]], [[3, 4], [3]])
}

test "a silent way back begins a turn only between a last activity and a first" {
  log: Log = Set.of([[1, 2, 1, 1, 2, 2]])
  expect split_turns(log, Set.of([2]), Set.of([1])) == halves_of([[1, 2], [1, 1, 2, 2]], [[]])
}
