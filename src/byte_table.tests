import random

type Tally = List<(List<u8>, Int)>

fn contents(table: ByteTable) -> Tally {
  table.endings().map(ending => (copy ending.letters, Int(ending.count))).sorted()
}

// Makes the same additions to a table and to a Map, and compares them.
fn expect_same_as_map(additions: [(List<u8>, Int)]) {
  var table = ByteTable.new(), model = Map<List<u8>, Int>()
  for (ending, count) in additions {
    table.add(ending, count)
    model.get_or_insert(ending, 0) += count
    expect table.size == model.size
  }

  expect contents(table) == model.map((ending, count) => (copy ending, count)).sorted()
}

test "a byte table counts as a Map does" (additions: List<(List<u8>, u16)>) {
  expect_same_as_map(additions.map(((ending, count)) => (copy ending, Int(count) + 1)))
}

test "a byte table counts as a Map does while its buckets and counts grow" (seed: u8) {
  var rng = random.new(seed)
  expect_same_as_map(List.filled_by(600, _ => {
    (List.filled_by(rng.below(8), _ => u8(rng.below(2))), 1 + rng.below(1 << rng.below(30)))
  }))
}

test "a count is right at each step from one byte to three" {
  var table = ByteTable.new()
  for ending in ["before", "x", "after"] { table.add(ending, 1) }
  for count in 2..=16_400 {
    table.add("x", 1)
    expect contents(table).map(entry => entry.1) == [1, 1, count]
  }
}

test "an ending may be empty, or too long for a length of one byte" {
  lengths = [0, 1, 127, 128, 129, 16_383, 16_384, 70_000]
  once = List.filled_by(lengths.size, i => (List.filled(lengths[i], u8(0)), 1))
  expect_same_as_map(once + once)
}

test "endings that differ in only a few letters are spread over the buckets" {
  var table = ByteTable.new()
  shared = List.filled(each(0, 5, 6, 13), u8(3))
  for n in 0..4096 {
    table.add(shared + [u8(n / 256), u8(n / 16 % 16), u8(n % 16)], 1)
  }

  expect table.buckets.size == 4096 / max_load
  expect table.buckets.all(bucket => bucket.size <= 3 * max_load * (shared.size + 5))
}

test "a byte table lists a prefix's endings in order" (all: List<List<u8>>, prefix: u8?) {
  var table = ByteTable.new(), listed = Tally()
  for ending in all { table.add(ending, 1) }
  wanted: List<u8> = if prefix is some(letter) { [letter] } else { [] }
  for ending in table.sorted_endings(wanted) { listed.push((copy ending.letters, ending.count)) }
  expect listed == contents(table).filter(entry => entry.0.starts_with(wanted))
}
