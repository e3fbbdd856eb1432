// What's set aside from random logs, against a slow, plain reading of the rule that shares no code
// with the package.

import discovery { Habit, Step, Usual, discover, discover_usual }
import random { Rng }

import ./samples

type Log = List<List<Int>>

fn itself(activity: Int) -> Int { activity }

fn habits_of(trace: [Int], log: Log) -> List<Habit<Int>> {
  var habits = List<Habit<Int>>(), from: Int? = none
  for activity in trace {
    habits.push_unique(:step(Step { from, to: activity }))
    from = activity
  }

  habits.push(:step(Step { from, to: none }))
  for activity in Set.of(log.flatten()) {
    habits.push(match trace.count(own => own == activity) {
      0 => :absent(activity)
      1 => :once(activity)
      else => :repeated(activity)
    })
  }

  habits
}

data Judged { position: Int, score: Int, habits: Set<Habit<Int>> }

fn plainly_set_aside(log: Log, level: Int) -> List<Judged> {
  habits = log.map(trace => habits_of(trace, log))
  judged = List.filled_by(log.size, position => {
    counts = Map.of(habits[position], habit => (habit, habits.count(others => others.has(habit))))
    score = counts.values().min() else panic("every trace has a step")
    Judged { position, score, habits: Set.of(counts.filter((_, count) => count == score).keys()) }
  })

  var gone = List<Judged>()
  for score in 1..=log.size {
    group = judged.filter(trace => trace.score == score)
    if (gone.size + group.size) * 100 > level * log.size { break }
    gone.append(group)
  }

  gone.sorted_by(trace => trace.position)
}

fn positions(usual: Usual<Int>) -> List<Int> { usual.set_aside.map(trace => trace.position) }

fn expect_plain_answer(log: Log, level: Int) {
  usual = discover_usual(log, itself, level)
  expected = plainly_set_aside(log, level)
  expect usual.set_aside.map(trace => {
    Judged { position: trace.position, score: trace.score, habits: Set.of(trace.habits) }
  }) == expected

  expect usual.set_aside.all(trace => Set.of(trace.habits).size == trace.habits.size)
  expect usual.set_aside.size * 100 <= level * log.size

  var left = log
  for trace in reverse expected { left.remove(trace.position) }
  expect usual.model == discover(left, itself)
  expect left.all(trace => usual.model.accepts(trace, itself))
}

// Some of the traces are there several times, so that the scores are spread out.
fn any_log(edit rng: Rng) -> Log {
  var log = samples.noisy_log(1 + rng.below(6), edit rng)
  for _ in 0..rng.below(20) { log.push(log[rng.below(log.size)]) }
  rng.shuffle(edit log)
  log
}

test "a noisy log loses just the traces that the plain rule says" (seed: u64) {
  var rng = random.new(seed)
  expect_plain_answer(any_log(edit rng), rng.below(100))
}

test "so does every log of up to four short traces, on both sides of each level that matters" {
  short: Log = [[], [1], [2], [1, 1], [1, 2], [2, 1], [1, 2, 1]]
  var logs: List<Log> = [[]]
  for _ in 0..4 {
    logs = logs.flat_map(
      log => short.filter(next => log.all(trace => trace <= next)).map(next => log + [next])
    )
    for log in logs {
      for level in [0, 24, 25, 33, 34, 49, 50, 66, 67, 74, 75, 99] {
        expect_plain_answer(log, level)
      }
    }
  }
}

test "the order of the log and the activities' names don't decide what's set aside" (seed: u64) {
  var rng = random.new(seed)
  (log, level, names) = (any_log(edit rng), rng.below(100), samples.labels(6, edit rng))
  var order = List.filled_by(log.size, itself)
  rng.shuffle(edit order)

  other = discover_usual(order.map(at => log[at]), activity => "step {names[activity - 1]}", level)
  expect other.set_aside.map(trace => order[trace.position]).sorted()
    == positions(discover_usual(log, itself, level))
}

test "shuffling the traces or repeating the whole log gives the same model" (seed: u64) {
  var rng = random.new(seed)
  (log, level) = (any_log(edit rng), rng.below(100))
  var others = log.repeat(1 + rng.below(4))
  rng.shuffle(edit others)
  expect discover_usual(others, itself, level).model == discover_usual(log, itself, level).model
}
