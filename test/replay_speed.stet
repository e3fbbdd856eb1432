// Long sessions give a model of loops inside loops, in which an event has many readings. Checking
// them against it should still take about as long as mining did.

import discovery { Model, discover }
import random { Rng }

import ./support/usage { cpu_micros }
import ./support/workloads { any_page, sessions }

const max_slowdown = 5

type Way = summarize | check | step

fn itself(page: Int) -> Int { page }

// A visitor mostly follows one of a page's three links, so many pages only come in a fixed order.
fn walks(count: Size, events: Size, pages: Int, seed: u64) -> List<List<Int>> {
  var rng = random.new(seed), page = 0
  links = List.filled_by(pages + 1, _ => List.filled_by(3, _ => any_page(pages, edit rng)))
  List.filled_by(count, _ => List.filled_by(events, _ => {
    page = if rng.below(10) == 0 { rng.below(pages) } else { links[page][rng.below(3)] }
    page
  }))
}

fn follow(model: Model<Int>, trace: [Int]) -> Bool {
  var run = model.start()
  trace.all(page => run.step(page)) and run.can_finish()
}

fn fitting(way: Way, model: Model<Int>, log: [List<Int>]) -> Int {
  match way {
    :summarize => model.summarize(log, itself).fitting
    :check => log.count(trace => model.check(trace, itself) is :fits)
    :step => log.count(trace => follow(model, trace))
  }
}

fn is_checked_quickly(name: Str, log: [List<Int>]) -> Bool {
  start = cpu_micros()
  model = discover(log, itself)
  mining = cpu_micros() - start
  Way.all.all(way => {
    before = cpu_micros()
    all_fit = fitting(way, model, log) == log.size
    checking = cpu_micros() - before
    Console.print("{name}: mined in {mining} us, and {way} took {checking} us")
    all_fit and checking <= max_slowdown * mining
  })
}

fn main() -> u8 {
  var is_fine = is_checked_quickly("10 sessions", sessions(10, 500, 1000, 3))
  for seed in 1..=3 {
    logs = [
      ("20 long sessions", sessions(20, 1000, 2000, u64(seed))),
      ("400 short sessions", sessions(400, 50, 2000, u64(seed))),
      ("20 walks", walks(20, 1000, 2000, u64(seed))),
    ]

    for (name, log) in logs {
      is_fine = is_fine and is_checked_quickly("{name}, seed {seed}", log)
    }
  }

  if is_fine { 0 } else { 1 }
}
