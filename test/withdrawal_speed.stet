// A withdrawal needs no log, so even on a very wide or deep model it should cost less than mining
// that model did.

import discovery { discover }

import ./support/usage { cpu_micros }

type LogKind = wide_choice | long_sequence | nested_loops

// Activity 0 is in the deepest leaf, or as deep as any, and some trace doesn't have it.
fn LogKind.log(self) -> List<List<Int>> {
  match self {
    :wide_choice => List.filled_by(100_000, own => [own])
    :long_sequence => [List.filled_by(100_000, itself), List.filled_by(99_999, at => at + 1)]
    :nested_loops => [List.filled_by(4001, at => (at - 2000).abs())]
  }
}

fn itself(activity: Int) -> Int { activity }

fn main() -> u8 {
  var is_fine = true
  for kind in LogKind.all {
    log = kind.log()
    start = cpu_micros()
    before = discover(log, itself)
    mined = cpu_micros()
    model = before.withdraw(0)
    (mining, withdrawing) = (mined - start, cpu_micros() - mined)
    Console.print("{kind}: {withdrawing / 1000} ms to withdraw, and {mining / 1000} ms to mine")

    if model.activities() != before.activities()[1..] { panic("the wrong activities are left") }
    for trace in log {
      if model.accepts(trace, itself) == trace.has(0) { panic("a trace got the wrong answer") }
    }

    if withdrawing > mining { is_fine = false }
  }

  if is_fine { 0 } else { 1 }
}
