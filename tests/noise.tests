// Discovery with a noise level, on logs that are small enough to work out by hand.

import discovery { BadNoiseLevel, Finding, Habit, Step, Summary, Usual, discover, discover_usual }
import random

import ./words { Traces, itself, log_with_copies }

fn step(take from: Text?, take to: Text?) -> Habit<Text> { :step(Step { from, to }) }

fn positions(usual: Usual<Text>) -> List<Int> { usual.set_aside.map(trace => trace.position) }

fn has_score_1_for(usual: Usual<Text>, position: Int, habits: [Habit<Text>]) -> Bool {
  trace = usual.set_aside.first_where(each_one => each_one.position == position) else return false
  trace.score == 1 and trace.habits.size == habits.size and Set.of(trace.habits) == Set.of(habits)
}

fn two_slips() -> Traces {
  log_with_copies([
    (18, "register triage treat discharge"),
    (1, "register treat triage discharge"),
    (1, "register triage"),
  ])
}

test "a swap and a trace that stops early are set aside" {
  usual = discover_usual(two_slips(), itself, 10)
  expect "{usual.model.tree()}" == "sequence(register, triage, treat, discharge)"
  expect positions(usual) == [18, 19]
  swapped = [step("register", "treat"), step("treat", "triage"), step("triage", "discharge")]
  expect has_score_1_for(usual, 18, swapped)
  expect has_score_1_for(usual, 19, [:absent("treat"), :absent("discharge"), step("triage", none)])
  expect "{usual.set_aside[1]}"
    == "trace 19 has score 1, for the step from triage to the end, never treat, never discharge"
}

test "traces with equal scores all stay if they can't all go" {
  usual = discover_usual(two_slips(), itself, each(9, 0))
  expect usual.set_aside.is_empty()
  expect usual.model == discover(two_slips(), itself)
  expect "{usual.model.tree()}"
    == "sequence(register, concurrent(choice(treat, skip), triage), choice(discharge, skip))"
}

test "a trace whose steps are all common is set aside for what it lacks" {
  log = log_with_copies([
    (10, "bloods results xray"),
    (10, "bloods xray results"),
    (10, "xray bloods results"),
    (1, "bloods xray"),
  ])

  usual = discover_usual(log, itself, 4)
  expect positions(usual) == [30] and has_score_1_for(usual, 30, [:absent("results")])
  expect "{usual.model.tree()}" == "concurrent(sequence(bloods, results), xray)"
  expect discover_usual(log, itself, 3).set_aside.is_empty()
}

test "the model may accept a trace that was set aside" {
  log = log_with_copies([
    (12, "review"),
    (6, "review treat review"),
    (1, "review treat review treat review"),
    (1, "review review review"),
  ])

  usual = discover_usual(log, itself, 10)
  expect "{usual.model.tree()}" == "loop(review, treat)"
  expect positions(usual) == [18, 19]
  expect has_score_1_for(usual, 18, [:repeated("treat")])
  expect has_score_1_for(usual, 19, [step("review", "review")])
  expect usual.model.summarize(log, itself) == Summary<Text> {
    fitting: 19,
    unfinished: 0,
    deviating: 1,
    findings: [Finding { step: Step { from: "review", to: "review" }, positions: [19] }],
  }
}

test "a trace can be set aside for having an activity only once" {
  log = log_with_copies([(9, "sign sign"), (1, "sign")])
  usual = discover_usual(log, itself, 10)
  expect "{usual.model.tree()}" == "loop(sign, skip)"
  expect usual.set_aside.map(trace => "{trace}") == ["trace 9 has score 1, for sign once"]
  expect usual.model.accepts(log[9], itself)
}

test "it stops at the first score that would go over the level" {
  log = log_with_copies([
    (10, "get"),
    (3, "put"),
    (2, "list"),
    (2, "move"),
    (2, "stat"),
    (1, "ping"),
  ])
  (level, first_to_go, tree) = each(
    (20, 19, "choice(get, list, move, put, stat)"),
    (35, 13, "choice(get, put)"),
    (50, 10, "get"),
    (99, 10, "get"),
  )

  usual = discover_usual(log, itself, level)
  expect positions(usual) == List.filled_by(20 - first_to_go, at => first_to_go + at)
  expect "{usual.model.tree()}" == tree

  var tripled = log.repeat(3), rng = random.new(1)
  rng.shuffle(edit tripled)
  expect "{discover_usual(tripled, itself, level).model.tree()}" == tree
}

test "an empty trace can be set aside" {
  usual = discover_usual(log_with_copies([(1, ""), (9, "hello quit")]), itself, 10)
  expect "{usual.model.tree()}" == "sequence(hello, quit)"
  expect positions(usual) == [0]
  expect has_score_1_for(usual, 0, [:absent("hello"), :absent("quit"), step(none, none)])
}

test "a log with no traces gives skip, with nothing set aside" {
  usual = discover_usual(log_with_copies([]), itself, each(0, 10, 99))
  expect usual.model.tree() == :skip and usual.set_aside.is_empty()
  expect usual.model.summarize(log_with_copies([]), itself)
    == Summary<Text> { fitting: 0, unfinished: 0, deviating: 0, findings: [] }
}

test "a level outside 0 to 99 is refused" {
  log = each(log_with_copies([]), log_with_copies([(1, ""), (9, "hello quit")]))
  level = each(100, -1, Int.max_value(), Int.min_value())
  _ = discover_usual(log, itself, level) catch e {
    expect e == BadNoiseLevel { level }
    expect "{e}" == "a noise level is a percentage from 0 to 99, and {level} isn't one"
    return
  }

  panic("the level was taken")
}

test "a slip with only common habits stays in" {
  log = log_with_copies([
    (10, "ct bloods"),
    (10, "bloods ct"),
    (10, "xray bloods"),
    (10, "bloods xray"),
    (1, "ct bloods xray"),
  ])

  usual = discover_usual(log, itself, 10)
  expect usual.set_aside.is_empty() and usual.model.accepts(log[40], itself)
}
