// Where activities are set apart one at a time, each should cost only a few readings of the log.
// This mines such logs, and compares that with the time that it takes to collect their steps.

import discovery { discover }
import random

import ./support/usage { cpu_micros }
import ./support/workloads { parallel_jobs }

const jobs = 500
const max_readings_per_job = 5

fn itself(job: Int) -> Int { job }

fn step_count(log: [List<Int>]) -> Int {
  var steps = Set<(Int, Int)>()
  for trace in log {
    for at in 1..trace.size { steps.add((trace[at - 1], trace[at])) }
  }

  steps.size
}

// A heartbeat has far more neighbors than any job, but too few to be a concurrent branch.
fn with_heartbeat(take log: List<List<Int>>) -> List<List<Int>> {
  var rng = random.new(2)
  for edit trace in log {
    for _ in 0..jobs / 100 { trace.insert(rng.below(trace.size), -1) }
  }

  log
}

fn is_mined_quickly(name: Str, log: [List<Int>]) -> Bool {
  start = cpu_micros()
  model = discover(log, itself)
  mined = cpu_micros()
  var steps = 0
  for _ in 0..jobs { steps = max(steps, step_count(log)) }
  (mining, reading) = (mined - start, cpu_micros() - mined)
  Console.print(
    "{name} and {steps} steps: mined in {mining} us, and read once for each job in {reading} us"
  )

  model.summarize(log, itself).fitting == log.size and mining <= max_readings_per_job * reading
}

// The delays go from those that swap only close neighbors to those that shuffle all the jobs.
fn main() -> u8 {
  heartbeat = with_heartbeat(parallel_jobs(50, jobs, max_delay: 100, seed: 1))
  var is_fine = is_mined_quickly("a heartbeat", heartbeat)
  for runs in [20, 50] {
    for max_delay in [10, 30, 100, 1_000_000] {
      log = parallel_jobs(runs, jobs, max_delay, seed: 1)
      if not is_mined_quickly("{runs} runs with delays to {max_delay}", log) { is_fine = false }
    }
  }

  if is_fine { 0 } else { 1 }
}
