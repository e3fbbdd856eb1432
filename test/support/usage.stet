// What a script's own process has used so far.

import unix { Process }

// Unlike the clock, this doesn't count the time that other programs had the machine.
pub fn cpu_micros() -> Int {
  :ok(user, system, _) = Process.resource_usage() else panic("the CPU time can't be read")
  user + system
}

// In bytes.
pub fn peak_memory() -> Int {
  :ok(_, _, bytes) = Process.resource_usage() else panic("the peak memory can't be read")
  bytes
}
