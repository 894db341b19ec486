import random

fn contents(table: PackedTable) -> List<(u64, Int)> {
  table.entries().sorted().map(entry => (key_of(entry), table.count(entry)))
}

test "a packed table counts as a Map does, while it and its counts grow" (seed: u8) {
  var rng = random.new(seed), table = PackedTable.new(), model = Map<u64, Int>()
  keys = [u64(0)] + List.filled_by(rng.below(300), _ => u64(rng.below(1 << 56)) << 8)
  for _ in 0..30 {
    batch = List.filled_by(rng.below(40), _ => {
      keys[rng.below(keys.size)] | u64(1 + rng.below([1, 254][rng.below(2)]))
    })

    table.add_all(batch)
    for entry in batch { model.get_or_insert(key_of(entry), 0) += count_of(entry) }

    (key, count) = (keys[rng.below(keys.size)], 1 + rng.below(1 << rng.below(40)))
    table.add(key, count)
    model.get_or_insert(key, 0) += count
    expect table.size == model.size
  }

  expect contents(table) == model.map((key, count) => (key, count)).sorted()
}

test "a count is right at each step from small to large" {
  is_in_batch = each(false, true)
  var table = PackedTable.new()
  for count in 1..=600 {
    if is_in_batch { table.add_all([0x101]) } else { table.add(0x100, 1) }
    expect contents(table) == [(0x100, count)]
    expect table.has_large_counts() == (count >= large_count)
  }
}

test "endings that all belong in the last bucket go on into the first" {
  keys = List.filled_by(400, n => u64(n) << 40).filter(key => mix(key).mul_high(5) == 4)[..20]
  var table = PackedTable.new()
  table.add_all(keys.map(key => key | 1))
  expect table.slots.size == 5 * bucket_size and table.slots[bucket_size] != 0
  for key in keys { table.add(key, 2) }
  expect contents(table) == keys.map(key => (key, 3))
}
