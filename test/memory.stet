// Mines logs whose trees are deep. If each level kept its log or its plan while the levels below it
// were mined, memory would grow with the depth, and each of these would pass the limit.

import discovery { discover }

import ./support/usage { peak_memory }

const max_growth = 40_000_000  // In bytes.

fn itself(activity: Int) -> Int { activity }

fn stays_small(name: Str, log: [List<Int>]) -> Bool {
  before = peak_memory()
  model = discover(log, itself)
  is_replayed = model.accepts(log[log.size - 1], itself)
  growth = peak_memory() - before
  Console.print("{name}: the peak grew by {growth.with_commas()} bytes")
  is_replayed and growth <= max_growth
}

fn main() -> u8 {
  prefixes = List.filled_by(600, size => List.filled_by(size, itself))
  there_and_back = List.filled_by(10_001, at => (at - 5000).abs())
  is_fine = stays_small("cases that stopped at every stage", prefixes)
    and stays_small("loops inside loops", [there_and_back])
  if is_fine { 0 } else { 1 }
}
