// Long sessions give a model of loops inside loops, in which an event has many readings. Checking
// them against it should still take about as long as mining did.

import discovery { discover }
import random
import unix { Process }

const max_slowdown = 5

fn itself(page: Int) -> Int { page }

// Some pages are popular, and most are rare.
fn sessions(count: Size, events: Size, pages: Int, seed: u64) -> List<List<Int>> {
  var rng = random.new(seed)
  List.filled_by(count, _ => {
    List.filled_by(events, _ => F64(pages).pow(rng.float()).to_int_clamped(1, pages))
  })
}

fn cpu_micros() -> Int {
  :ok(user, system, _) = Process.resource_usage() else panic("the CPU time can't be read")
  user + system
}

fn is_checked_quickly(name: Str, log: [List<Int>]) -> Bool {
  start = cpu_micros()
  model = discover(log, itself)
  mined = cpu_micros()
  fitting = model.summarize(log, itself).fitting
  (mining, summing) = (mined - start, cpu_micros() - mined)
  Console.print("{name}: mined in {mining} us, and summed up in {summing} us")
  fitting == log.size and summing <= max_slowdown * mining
}

fn main() -> u8 {
  if is_checked_quickly("10 sessions", sessions(10, 500, 1000, 3)) { 0 } else { 1 }
}
