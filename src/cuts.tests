test "groups that don't fit the graph make no cut" {
  follows = Follows.of(Set.of([[10, 20, 30]]))
  expect cut_of(follows, :sequence, [[0], [1, 2]])
    == Cut { operator: :sequence, parts: [[10], [20, 30]] }
  expect cut_of(follows, :sequence, [[1, 2], [0]]) is none
  expect cut_of(follows, :choice, [[0], [1, 2]]) is none
  expect cut_of(follows, :concurrent, [[0], [1]]) is none
  expect cut_of(follows, :concurrent, [[0, 1], [1, 2]]) is none
  expect cut_of(follows, :loop, [[0, 1, 2], []]) is none
}
