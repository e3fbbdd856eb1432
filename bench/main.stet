// Times mining and replay on large logs, some of them built to be awkward, and then the same with a
// noise level and a summary.

import discovery { discover, discover_usual }
import random { Rng }

import ../test/support/workloads { parallel_jobs, sessions }

type Log = List<List<Int>>

fn itself(activity: Int) -> Int { activity }

// Plays a nested process whose shape depends only on the range of activities.
// allow(may-not-terminate): each call has a smaller range, and a loop soon draws its way out.
fn play(low: Int, high: Int, edit rng: Rng, edit trace: List<Int>) {
  if high - low == 1 { return trace.push(low) }
  var shape = random.new(u64(low * 1000 + high))
  middle = low + 1 + shape.below(high - low - 1)
  match shape.below(8) {
    0..=3 => {
      play(low, middle, edit rng, edit trace)
      play(middle, high, edit rng, edit trace)
    }
    4 | 5 => if rng.below(2) == 0 {
      play(low, middle, edit rng, edit trace)
    } else {
      play(middle, high, edit rng, edit trace)
    }
    6 => {
      var left = List<Int>(), right = List<Int>()
      play(low, middle, edit rng, edit left)
      play(middle, high, edit rng, edit right)
      left.reverse()
      right.reverse()
      while left.size + right.size > 0 {
        edit side = if rng.below(left.size + right.size) < left.size { left } else { right }
        trace.push(side.remove(side.size - 1))
      }
    }
    else => {
      play(low, middle, edit rng, edit trace)
      while rng.below(3) == 0 {
        play(middle, high, edit rng, edit trace)
        play(low, middle, edit rng, edit trace)
      }
    }
  }
}

// `noise` in a thousand traces have one event replaced by any activity.
fn played(traces: Int, activities: Int, noise: Int) -> Log {
  var rng = random.new(1)
  List.filled_by(traces, _ => {
    var trace = List<Int>()
    play(0, activities, edit rng, edit trace)
    if rng.below(1000) < noise { trace[rng.below(trace.size)] = rng.below(activities) }
    trace
  })
}

fn pure_noise(traces: Int, events: Int, activities: Int) -> Log {
  var rng = random.new(2)
  List.filled_by(traces, _ => List.filled_by(events, _ => rng.below(activities)))
}

fn shuffles(traces: Int, activities: Int) -> Log {
  var rng = random.new(3)
  List.filled_by(traces, _ => {
    var trace = List.filled_by(activities, itself)
    rng.shuffle(edit trace)
    trace
  })
}

// Each even activity is in a loop with the next one, and all the loops run side by side. Half of
// them have it as their way back, and half as their second stage.
fn loops_side_by_side(traces: Int, loops: Int) -> Log {
  var rng = random.new(4)
  List.filled_by(traces, _ => {
    var owners = List<Int>()
    for owner in 0..loops { owners.grow_by(2 + 2 * rng.below(3) - owner % 2, owner) }
    rng.shuffle(edit owners)
    var steps = List.filled(loops, 0)
    owners.map(owner => {
      steps[owner] += 1
      2 * owner + 1 - steps[owner] % 2
    })
  })
}

fn time(name: Str, log: Log) {
  start = Clock.monotonic()
  model = discover(log, itself)
  mined = Clock.monotonic()
  if not log.all(trace => model.accepts(trace, itself)) { panic("a trace wasn't replayed") }
  replayed = Clock.monotonic()
  events = log.sum(trace => trace.size).with_commas()
  Console.print(
    "{name}: {events} events, mined in {(mined - start).ms()} ms, replayed in {(replayed - mined).ms()} ms"
  )

  usual = discover_usual(log, itself, 5) catch _ { panic("the level was refused") }
  sifted = Clock.monotonic()
  summary = usual.model.summarize(log, itself)
  summed = Clock.monotonic()
  Console.print(
    "  at level 5: {usual.set_aside.size} set aside, mined in {(sifted - replayed).ms()} ms, {summary.findings.size} findings in {(summed - sifted).ms()} ms"
  )
  _ = Stdout.flush()
}

fn main() {
  time("30 activities", played(100_000, 30, 0))
  time("30 activities with noise", played(100_000, 30, 10))
  time("100 activities", played(30_000, 100, 0))
  time("100 activities with noise", played(30_000, 100, 3))
  time("600 activities", played(10_000, 600, 0))
  time("600 activities with noise", played(10_000, 600, 10))
  time("one long trace", [played(30_000, 30, 0).flat_map(trace => trace)])
  time("10 loops side by side", loops_side_by_side(30_000, 10))
  time("100 loops side by side", loops_side_by_side(3000, 100))
  time("a few long traces of noise", pure_noise(10, 100_000, 50))
  time("pure noise", pure_noise(1000, 100, 50))
  time("sparse noise", pure_noise(100, 30, 100))
  time("sparser noise", pure_noise(1000, 30, 1000))
  time("a choice of 10,000", List.filled_by(10_000, activity => [activity]))
  time("a sequence of 100,000", [List.filled_by(100_000, itself)])
  time("every prefix of 500", List.filled_by(500, size => List.filled_by(size, itself)))
  time("shuffles of 1,000", shuffles(3, 1000))
  time("2,000 parallel jobs", parallel_jobs(50, 2000, 100, seed: 1))
  time("sessions over 2,000 pages", sessions(20, 1000, 2000, seed: 1))
  time("sessions over 5,000 pages", sessions(20, 2000, 5000, seed: 1))
}
