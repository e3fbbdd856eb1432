// Why a silent loop around another one can be left out.

part of tidy

spec fn repeats(body: Process, trace: [Int]) -> Bool { join(:loop, body, :skip).allows(trace) }

proof fn outer_loop_adds_nothing(body: Process, trace: [Int]) {
  claim if repeats(join(:loop, body, :skip), trace) { repeats(body, trace) }
  decreases trace.size

  prove every again in 1..=trace.size {
    if repeats(body, trace[..again]) and repeats(join(:loop, body, :skip), trace[again..]) {
      repeats(body, trace)
    }
  } by {
    outer_loop_adds_nothing(body, trace[again..])
    repeats_join(body, trace, again)
  }
}

proof fn repeats_join(body: Process, trace: [Int], at: Int) {
  require 0 <= at <= trace.size, repeats(body, trace[..at]), repeats(body, trace[at..])
  claim repeats(body, trace)
  decreases at

  prove every again in 1..=at {
    if body.allows(trace[..at][..again]) and repeats(body, trace[..at][again..]) {
      repeats(body, trace)
    }
  } by {
    repeats_join(body, trace[again..], at - again)
  }
}
