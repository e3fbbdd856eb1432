import random

import ../test/support/workloads
import ../tests/samples
import ./mined { Mined }
import ./miner

fn replayed(process: Process, trace: [Int]) -> Process? {
  var rest = process
  for activity in trace { rest = try after(rest, activity) }
  rest
}

fn accepts(process: Process, trace: [Int]) -> Bool {
  replayed(process, trace) is some(rest) and rest.is_optional()
}

fn size_of(process: Process) -> Int {
  if process is :branch(branch) { 1 + size_of(branch.left) + size_of(branch.right) } else { 1 }
}

test "concurrent branches interleave, and each keeps its own order" {
  process = join(:concurrent, join(:sequence, :activity(1), :activity(2)), :activity(3))
  expect accepts(process, [1, 3, 2]) and accepts(process, [3, 1, 2])
  expect not accepts(process, [1, 3])
  expect replayed(process, [3, 2]) is none
}

test "a loop ends in its body" {
  process = join(:loop, :activity(1), :activity(2))
  expect accepts(process, [1]) and accepts(process, [1, 2, 1])
  expect not accepts(process, [1, 2]) and not accepts(process, [1, 1])
}

test "a step isn't committed to the turn of a loop that's under way" {
  process = join(:loop, join(:concurrent, join(:loop, :activity(1), :skip), :activity(2)), :skip)
  expect accepts(process, [1, 2, 1])
  expect accepts(process, [1, 2, 1, 2])
  expect not accepts(process, [1, 2, 2])
}

test "a long replay through ambiguous loops stays small" {
  ones = join(:loop, :activity(1), :skip)
  twos = join(:loop, :skip, :activity(2))
  process = join(:loop, join(:concurrent, ones, twos), :skip)
  rest = replayed(process, List.filled_by(1000, at => 1 + at % 3 / 2)) else panic("it fits")
  expect size_of(rest) < 100
}

// No bound is known for every model. These have fixed seeds, so the limits can be close to what
// replay needs today, and a change that merges fewer readings of a trace exceeds them.
test "a run's state stays small on models mined from noisy logs" {
  var all_models = 0, all_peaks = 0
  for seed in 0..100 {
    var rng = random.new(u64(seed))
    process = miner.mine(Set.of(samples.noisy_log(5 + rng.below(26), edit rng)))
    var rest = process, peak = 0
    for _ in 0..300 {
      var offered = List<Int>()
      add_first_activities(rest, edit offered)
      activity = rng.choice(offered) else break
      rest = after(rest, activity) else panic("it was offered")
      peak = max(peak, size_of(rest))
      expect peak <= 10 * size_of(process)
    }

    all_models += size_of(process)
    all_peaks += peak
  }

  expect 10 * all_peaks <= 21 * all_models
}

// A loop that's still to come is shared with the model, so a step only works on the rest.
fn size_outside_loops(process: Process) -> Int {
  :branch(branch) = process else return 1
  if branch.operator == :loop { return 1 }
  1 + size_outside_loops(branch.left) + size_outside_loops(branch.right)
}

test "a run's readings don't pile up in the nested loops of long sessions" {
  for seed in 0..12 {
    var rng = random.new(u64(seed))
    pages = 100 + rng.below(400)
    log = workloads.draw_sessions(10, 200, pages, edit rng)
    mined = Mined.of(log)
    for trace in log {
      var rest = mined.process
      for activity in mined.alphabet.numbers_of(trace) {
        rest = after(rest, activity) else panic("it was recorded")
        expect size_outside_loops(rest) <= 2 * size_of(mined.process)
      }
    }
  }
}
