// Logs that are long, wide or deep. bench/main.stet times larger ones.

import discovery { discover }
import random

import ./plain

fn itself(activity: Int) -> Int { activity }

fn expect_replayed(traces: [List<Int>], activities: Int) {
  model = discover(traces, itself)
  expect traces.all(trace => model.accepts(trace, itself))
  expect plain.leaves_of(model.tree()).sorted() == List.filled_by(activities, itself)
}

test "one long trace" {
  expect_replayed([List.filled_by(100_000, at => at * at % 7919 % 10)], 10)
}

test "a sequence of many activities" { expect_replayed([List.filled_by(10_000, itself)], 10_000) }

test "cases that stopped at every stage give a deep tree" {
  expect_replayed(List.filled_by(151, size => List.filled_by(size, itself)), 150)
}

test "visits that wander over 10,000 pages" {
  var rng = random.new(1), pages = List.filled_by(30_000, at => at % 10_000)
  rng.shuffle(edit pages)
  expect_replayed(pages.chunks(30).map(visit => copy visit), 10_000)
}
