// Lays out what the stats command prints.
import ./leaf { Totals }
import ./trie { Memory }

// `peak_bytes` is the most that the whole process has used, if the system says.
pub fn describe(totals: Totals, memory: Memory, peak_bytes: Int?) -> Text {
  other_bytes = memory.total_bytes - memory.entry_bytes - memory.spare_bytes
  var lines: List<Text> = [
    row("forms", totals.forms),
    row("words", totals.words),
    row("nodes", memory.nodes),
    row("leaves", memory.leaves),
    bytes_row("trie", memory.total_bytes, totals),
    bytes_row("  endings and counts", memory.entry_bytes, totals),
    bytes_row("  room to grow", memory.spare_bytes, totals),
    bytes_row("  nodes and tables", other_bytes, totals),
  ]
  if peak_bytes is some(peak) { lines.push(bytes_row("process at its peak", peak, totals)) }
  lines.join("\n") + "\n"
}

fn row(label: Str, number: Int) -> Text { label.pad_end(20) + number.with_commas().pad_start(15) }

fn bytes_row(label: Str, bytes: Int, totals: Totals) -> Text {
  if totals.words == 0 { return "{row(label, bytes)} bytes" }

  each_word = (F64(bytes) / F64(totals.words)).to_fixed(1)
  "{row(label, bytes)} bytes {each_word.pad_start(6)} a word"
}

test "the parts add up to the trie, and each is shared among the words" {
  memory = Memory { nodes: 1, leaves: 3, entry_bytes: 9000, spare_bytes: 2500, total_bytes: 12_000 }
  expect describe(Totals { words: 1000, forms: 1200 }, memory, 2_000_000) == """
    forms                         1,200
    words                         1,000
    nodes                             1
    leaves                            3
    trie                         12,000 bytes   12.0 a word
      endings and counts          9,000 bytes    9.0 a word
      room to grow                2,500 bytes    2.5 a word
      nodes and tables              500 bytes    0.5 a word
    process at its peak       2,000,000 bytes 2000.0 a word\n
    """
}

test "with no words, no bytes are shared among them" {
  expect bytes_row("trie", 152, Totals {}) == "trie                            152 bytes"
}
