// Discovering with a noise level and summing up the log should take at most a few times as long as
// mining and replaying it. The wide logs would be hundreds of times slower if each trace cost as
// much as the log has activities.

import discovery { discover, discover_usual }
import random

import ./support/usage { cpu_micros }

const max_slowdown = 5
const width = 5000

type LogKind = few_variants | all_unique | wide_choice | wide_noise | one_wide_trace | cut_short

fn LogKind.log(self) -> List<List<Int>> {
  var rng = random.new(1)
  all = List.filled_by(width, own => own)
  match self {
    :few_variants => List.filled_by(200_000, _ => [rng.below(1 + rng.below(20)), -1])
    :all_unique => List.filled_by(10_000, _ => List.filled_by(20, at => 3 * at + rng.below(3)))
    :wide_choice => List.filled_by(50_000, _ => [-1, rng.below(1 + rng.below(width)), -2])
    :wide_noise => List.filled_by(1000, _ => List.filled_by(30, _ => rng.below(width)))
    // Each of the others has a habit of never having each of its activities.
    :one_wide_trace => [all] + List.filled_by(10_000, _ => List.filled_by(30, _ => -rng.below(2)))
    // Each of the short ones is a long way from a finish.
    :cut_short => List.filled(20, all) + List.filled(20_000, all.first_items(3).list())
  }
}

fn itself(activity: Text) -> Text { activity }

fn plain_micros(log: [List<Text>]) -> Int {
  start = cpu_micros()
  model = discover(log, itself)
  if not log.all(trace => model.accepts(trace, itself)) { panic("a trace wasn't replayed") }
  cpu_micros() - start
}

fn micros_at(level: Int, log: [List<Text>]) -> Int {
  start = cpu_micros()
  usual = discover_usual(log, itself, level) catch _ { panic("the level was refused") }
  summary = usual.model.summarize(log, itself)
  if summary.fitting < log.size - usual.set_aside.size { panic("a trace wasn't replayed") }
  cpu_micros() - start
}

fn main() -> u8 {
  var is_fine = true
  for kind in LogKind.all {
    log: List<List<Text>> = kind.log().map(trace => trace.map(number => "activity {number}"))
    for level in [0, 5, 99] {
      // The two take turns, so that a busy spell of the machine slows both of them.
      var plain = 0, with_level = 0
      for _ in 0..3 {
        plain += plain_micros(log)
        with_level += micros_at(level, log)
      }

      Console.print("{kind}: {with_level / 3000} ms at level {level}, against {plain / 3000} ms")
      if with_level > max_slowdown * plain { is_fine = false }
    }
  }

  if is_fine { 0 } else { 1 }
}
