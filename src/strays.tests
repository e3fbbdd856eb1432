type Few = Int where 0 <= it < 4
type Short = List<Few> where it.size <= 5
type Traces = List<Short> where it.size <= 3

test "a census counts events, and finds just what every trace has once" (traces: Traces) {
  log: Log = Set.of(traces.map(trace => trace.map(activity => Int(activity))))
  census = Census.of(log)
  for activity in Set.of(log.keys().flatten()) {
    counts = log.map(trace => trace.count(event => event == activity))
    expect census.events[activity] == counts.sum()
    expect census.once_in_every_trace.has(activity) == counts.all(count => count == 1)
  }
}
