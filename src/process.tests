test "a shortest run takes the shorter choice, both concurrent branches and one turn of a loop" {
  long = join(:sequence, :activity(1), :activity(2))
  expect join(:choice, long, :activity(3)).shortest_run() == [3]
  expect join(:concurrent, long, :activity(3)).shortest_run() == [1, 2, 3]
  expect join(:loop, long, :activity(3)).shortest_run() == [1, 2]
}

test "a process is optional just if its shortest run is empty" (process: Process) {
  expect process.is_optional() == process.shortest_run().is_empty()
}
