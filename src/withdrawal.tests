fn maybe(activity: Int) -> Process { join(:choice, :activity(activity), :skip) }

test "a loop with nothing left to repeat becomes a skip" {
  expect without(join(:loop, maybe(0), :skip), 0) == Process.skip
}

test "a loop stays if its body or its way back can still do something" {
  expect without(join(:loop, maybe(0), :activity(1)), 0) == join(:loop, :skip, :activity(1))
  expect without(join(:loop, :activity(0), maybe(1)), 1) == join(:loop, :activity(0), :skip)
}

test "a silent loop isn't left straight around another" {
  ones = join(:loop, :activity(0), :skip)
  expect without(join(:loop, ones, maybe(1)), 1) == ones
  expect without(join(:loop, join(:sequence, ones, maybe(1)), :skip), 1) == ones
}
