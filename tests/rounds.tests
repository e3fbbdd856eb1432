// A loop around concurrent work keeps its rounds whole. Each word is an event.

import discovery { discover_usual }
import random

import ./words {
  Traces, events, every_mix, every_naming, itself, model_of, shape, some_namings, verdict,
}

// Every trace of one to `most` rounds, with a way back between them.
fn reworked(rounds: Traces, way_back: Str, most: Int) -> Traces {
  if most == 1 { return copy rounds }
  rounds + reworked(rounds, way_back, most - 1)
    .flat_map(earlier => { rounds.map(round => earlier + events(way_back) + round) })
}

fn in_words(traces: Traces) -> List<Text> { traces.map(trace => trace.join(" ")) }

fn releases(most: Int) -> Traces {
  reworked(every_mix([["build ship"], ["test"]]), "redo", most)
}

const rework = "loop(concurrent(sequence(build, ship), test), redo)"

test "a round of rework can't skip its test" {
  expect releases(3).size == 39
  for model in every_naming(releases(3)) {
    expect "{model.tree()}" == rework
    expect model.verdict("build test ship redo build ship")
      == `is unfinished, and could end with ["test"]`
    expect model.verdict("test test build ship") == `deviates at position 1, which allows ["build"]`
  }
}

test "a case that's followed through the rework can't redo a round that isn't over" {
  var run = model_of(releases(3)).start()
  taken = events("test build redo ship redo build").map(activity => run.step(activity))
  expect taken == [true, true, false, true, true, true]
  expect run.next_activities() == events("ship test") and not run.can_finish()
  expect run.completion() == events("ship test")
}

test "the rework can do without its way back, but not without its test" {
  expect model_of(releases(3)).withdraw("test") fails :required("test")

  model = model_of(releases(3)).withdraw("redo")
  expect "{model.tree()}" == "concurrent(sequence(build, ship), test)"
  expect verdict(model, "build ship test redo build ship test")
    == "deviates at position 3, which allows []"
}

test "a trace that stops on the way back is set aside, and is then unfinished" {
  log = releases(3) + [events("build test ship redo")]
  expect discover_usual(log, itself, 2).set_aside.is_empty()

  usual = discover_usual(log, itself, 3)
  expect "{usual.model.tree()}" == rework
  expect usual.set_aside.map(trace => "{trace}")
    == ["trace 39 has score 1, for the step from redo to the end"]
  expect "{usual.model.summarize(log, itself)}" == """
    39 fitting, 1 unfinished, 0 deviating
    1 trace went from redo to the end, at position 39
    """
}

test "another branch stays beside the rework, inside a sequence" {
  mixes = every_mix([in_words(releases(3)), ["bill"]])
  traces = mixes.map(mix => events("hello") + mix + events("quit"))
  expect traces.size == 408
  for model in some_namings(traces) {
    expect "{model.tree()}" == "sequence(hello, concurrent(bill, {rework}), quit)"
    expect model.verdict("hello bill build test ship redo build ship quit")
      == `deviates at position 8, which allows ["test"]`
  }
}

test "a branch that some round lacks stays beside the loop" {
  traces = every_mix([["build ship", "build ship redo build ship"], ["test", "test test"]])
  expect traces.size == 36
  for model in every_naming(traces) {
    expect "{model.tree()}" == "concurrent(loop(sequence(build, ship), redo), loop(test, skip))"
  }
}

test "one round with no test is enough to leave it unsettled" {
  expect shape(releases(3) + [events("build test ship redo build ship")])
    == "concurrent(loop(sequence(build, ship), redo), loop(test, skip))"
}

test "a branch that only some rounds have stays beside the loop of the others" {
  for model in some_namings(
    reworked(every_mix([["build ship"], ["test"], ["lint", ""]]), "redo", 2)
  ) {
    expect "{model.tree()}" == "concurrent(choice(loop(lint, skip), skip), {rework})"
  }
}

test "a branch that's in every round stays beside a loop that it doesn't wait for" {
  traces = every_mix([in_words(releases(2)), ["ping pong", "ping pong ping pong"]]).filter(mix => {
    mix.split_where(word => word == "redo").all(round => round.has("ping") or round.has("pong"))
  })

  for model in some_namings(traces) {
    expect "{model.tree()}" == "concurrent({rework}, loop(sequence(ping, pong), skip))"
  }
}

test "a trace that skips the whole loop has no round that lacks a branch" {
  for model in some_namings(every_mix([in_words(releases(2)) + [""], ["bill"]])) {
    expect "{model.tree()}" == "concurrent(bill, choice({rework}, skip))"
  }
}

test "a way back that splits a round belongs to an inner loop" {
  rounds = every_mix([["build ship", "build ship fix build ship"], ["test"]])
  for model in some_namings(reworked(rounds, "redo", 2)) {
    expect "{model.tree()}" == "loop(concurrent(loop(sequence(build, ship), fix), test), redo)"
  }
}

test "of two ways back that only split a round between them, the commoner is the outer one" {
  traces = releases(3)
    + reworked(every_mix([["build ship"], ["test"]]), "retry", 2)
    + [events("test build ship redo build ship retry test build ship")]
  for model in some_namings(traces) {
    expect "{model.tree()}"
      == "loop(concurrent(loop(sequence(build, ship), retry), loop(test, skip)), redo)"
  }
}

test "if those two ways back tie, neither is the outer one" {
  traces = releases(2)
    + reworked(releases(1), "retry", 2).filter(trace => trace.has("retry"))
    + [events("test build ship redo build ship retry test build ship")]
  expect traces.size == 22
  expect shape(traces)
    == "concurrent(loop(sequence(build, ship), choice(redo, retry)), loop(test, skip))"
}

// Enough interleavings of two logs of one size to show that they overlap freely.
fn overlapped(firsts: Traces, seconds: Traces) -> Traces {
  in_turns(firsts, seconds) + in_turns(seconds, firsts)
}

fn in_turns(firsts: Traces, seconds: Traces) -> Traces {
  var traces: Traces = []
  for at, first in firsts {
    second = seconds[at]
    for i in 0..=first.size {
      for j in 0..=second.size {
        traces.push(first[..i] + second[..j] + first[i..] + second[j..])
      }
    }
  }

  traces
}

const review = "loop(concurrent(proof, sequence(write, send)), reject)"

fn reviews() -> Traces {
  reworked(every_mix([["write send"], ["proof"]]), "reject", 2)
}

test "two loops side by side each keep their own rounds" {
  for model in some_namings(overlapped(releases(2), reviews())) {
    expect "{model.tree()}" == "concurrent({review}, {rework})"
  }
}

test "a branch that's in every round of two loops stays beside both" {
  var rng = random.new(1)
  var traces = overlapped(releases(2), reviews())
  for edit trace in traces {
    for _ in 0..5 { trace.insert(rng.below(trace.size + 1), "ping") }
  }

  for way_back in ["redo", "reject"] {
    traces.retain(trace => {
      trace.split_where(word => word == way_back).all(round => round.has("ping"))
    })
  }

  for model in some_namings(traces) {
    expect "{model.tree()}" == "concurrent({review}, {rework}, loop(ping, skip))"
  }
}
