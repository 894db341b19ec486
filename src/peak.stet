// Asks the system how much memory the process has taken.
import io
import unix { Process }

// The most memory that this run has used, or none if the system won't say.
pub fn bytes() -> Int? {
  if Process.system() is not :linux {
    return if Process.resource_usage() is :ok(_, _, peak) { peak } else { none }
  }

  // On Linux, that figure is never below the memory of the program that started this one.
  status = io.read_text("/proc/self/status") catch _ { return none }
  line = try status.lines().first_where(each => each.starts_with("VmHWM:"))
  kilobytes = try line.words().get(1)?.to_int()
  kilobytes * 1024
}
