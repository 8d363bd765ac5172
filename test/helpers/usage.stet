// What this program has used so far.

import unix

// Its time on a core, which a busy machine adds far less to than it does to the clock's.
pub fn cpu_time() -> Duration {
  :ok(user, kernel, _) = Process.resource_usage() else panic("the system didn't say")
  Duration.from_ms((user + kernel) / 1000)
}

// The most memory that it has held at once, in megabytes.
pub fn peak_megabytes() -> Int {
  :ok(_, _, bytes) = Process.resource_usage() else panic("the system didn't say")
  bytes / 1_000_000
}
