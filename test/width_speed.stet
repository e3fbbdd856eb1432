// A trace should take about as long to check however many other activities the model has. This
// checks the logs of each kind of wide model, at two widths, and compares what an event costs.

import discovery { discover }
import random

import ./support/usage { cpu_micros }

const narrow = 100
const wide = 6400

// A wider tree is a little deeper, and fits the cache less well. A search of all of it would be 64
// times as slow.
const max_slowdown = 16

const min_events = 50_000

type LogKind = choice | sequence | optional_stages | concurrent | loop | noise

fn LogKind.log(self, width: Size) -> List<List<Int>> {
  all = List.filled_by(width, itself)
  match self {
    :choice => all.map(own => [own])
    :sequence => [all]
    :optional_stages => all.map(own => [own]) + [all]
    :concurrent => all.flat_map(own => [[own, -1], [-1, own]])
    :loop => all.map(own => [-1, own, -1, -2])
    :noise => {
      var rng = random.new(1), events = all + all + all
      rng.shuffle(edit events)
      events.chunks(30).map(trace => copy trace)
    }
  }
}

fn itself(activity: Int) -> Int { activity }

fn nanos_per_event(log: [List<Int>]) -> Int {
  model = discover(log, itself)
  start = cpu_micros()
  var events = 0
  while events < min_events {
    for trace in log {
      if model.check(trace, itself) is not :fits { panic("a trace wasn't replayed") }
      events += trace.size
    }
  }

  (cpu_micros() - start) * 1000 / events
}

fn main() -> u8 {
  var is_fine = true
  for kind in LogKind.all {
    (few, many) = (nanos_per_event(kind.log(narrow)), nanos_per_event(kind.log(wide)))
    Console.print("{kind}: an event takes {few} ns among {narrow}, and {many} ns among {wide}")
    if many > max_slowdown * few { is_fine = false }
  }

  if is_fine { 0 } else { 1 }
}
