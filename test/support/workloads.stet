// Draws the logs that the benchmark, the timing scripts and the tests have in common.

import random { Rng }

// Some pages are popular, and most are rare.
pub fn any_page(pages: Int, edit rng: Rng) -> Int {
  F64(pages).pow(rng.float()).to_int_clamped(1, pages)
}

pub fn sessions(count: Size, events: Size, pages: Int, seed: u64) -> List<List<Int>> {
  var rng = random.new(seed)
  draw_sessions(count, events, pages, edit rng)
}

pub fn draw_sessions(count: Size, events: Size, pages: Int, edit rng: Rng) -> List<List<Int>> {
  List.filled_by(count, _ => List.filled_by(events, _ => any_page(pages, edit rng)))
}

// In each run, the jobs finish in the order of their number plus a random delay.
pub fn parallel_jobs(runs: Size, jobs: Size, max_delay: Int, seed: u64) -> List<List<Int>> {
  var rng = random.new(seed)
  List.filled_by(runs, _ => {
    times = List.filled_by(jobs, job => F64(job) + F64(max_delay) * rng.float())
    List.filled_by(jobs, job => job).sorted_by(job => times[job])
  })
}
