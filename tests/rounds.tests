// A loop around concurrent work keeps its rounds whole. Each word is an event.

import ./words { Traces, events, every_mix, every_naming, shape, some_namings }

// Every trace of one to `most` rounds, with a way back between them.
fn reworked(rounds: Traces, way_back: Str, most: Int) -> Traces {
  if most == 1 { return copy rounds }
  rounds + reworked(rounds, way_back, most - 1)
    .flat_map(earlier => { rounds.map(round => earlier + events(way_back) + round) })
}

fn in_words(traces: Traces) -> List<Text> { traces.map(trace => trace.join(" ")) }

fn releases(most: Int) -> Traces {
  reworked(every_mix([["build ship"], ["test"]]), "redo", most)
}

const rework = "loop(concurrent(sequence(build, ship), test), redo)"

test "a round of rework can't skip its test" {
  expect releases(3).size == 39
  for model in every_naming(releases(3)) {
    expect "{model.tree()}" == rework
    expect model.verdict("build test ship redo build ship")
      == `is unfinished, and could end with ["test"]`
    expect model.verdict("test test build ship") == `deviates at position 1, which allows ["build"]`
  }
}

test "another branch stays beside the rework, inside a sequence" {
  mixes = every_mix([in_words(releases(3)), ["bill"]])
  traces = mixes.map(mix => events("hello") + mix + events("quit"))
  expect traces.size == 408
  for model in some_namings(traces) {
    expect "{model.tree()}" == "sequence(hello, concurrent(bill, {rework}), quit)"
    expect model.verdict("hello bill build test ship redo build ship quit")
      == `deviates at position 8, which allows ["test"]`
  }
}

test "a branch that some round lacks stays beside the loop" {
  traces = every_mix([["build ship", "build ship redo build ship"], ["test", "test test"]])
  expect traces.size == 36
  for model in every_naming(traces) {
    expect "{model.tree()}" == "concurrent(loop(sequence(build, ship), redo), loop(test, skip))"
  }
}
