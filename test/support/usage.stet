// Measures what this process has used, for the scripts that put limits on it.

import unix { Process }

pub data Usage { cpu_time: Duration, peak_memory: Int }

pub fn Usage.so_far() -> Usage {
  :ok(user, kernel, peak_memory) = Process.resource_usage() else panic("usage can't be measured")
  Usage { cpu_time: Duration.from_ms((user + kernel) / 1000), peak_memory }
}
