// Reads lines as they come, for a program that may want their answers before it sends more.
import io
import tasks

// How long `gather` may wait for more input, and how much it takes.
const gather_time = 20ms
const gather_bytes = 1 << 24

// Waits for input, and then a moment for what follows it, since lines that are sent together arrive
// in small pieces.
pub fn gather(edit reader: io.Reader) {
  _ = reader.fill(1)
  _ = tasks.limit_waits(gather_time, () => reader.fill(gather_bytes)) catch e {
    if e.reason is not :busy | :canceled { fail e }
  }
}

// Waits for one line, and returns it with any others that have already come.
pub fn lines_at_hand(edit reader: io.Reader) -> List<Text>? {
  var lines = List<Text>()
  while lines.is_empty() or reader.buffered().has('\n') {
    line = try reader.read_line()
    lines.push(line.utf8_lossy())
  }

  lines
}
