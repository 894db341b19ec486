// How a table's entries lie in its buckets, and the lemmas about that.
part of packed_table

spec fn is_filled(sizes: [u8], at: Int) -> Bool {
  0 <= at < sizes.size * bucket_size and at % bucket_size < sizes[at / bucket_size]
}

// Whether a search that starts at bucket `from` goes through this one before it gets to `to`.
spec fn is_on_the_way(bucket: Int, from: Int, to: Int) -> Bool {
  if from <= to { from <= bucket < to } else { bucket >= from or bucket < to }
}

// No key is there twice, and only full buckets lie between an entry and the bucket of its hash.
spec fn is_laid_out(slots: [u64], sizes: [u8]) -> Bool {
  slots.size == sizes.size * bucket_size
    and (every size in sizes { size <= bucket_size })
    and (every at in 0..slots.size { is_filled(sizes, at) or slots[at] == 0 })
    and keys_differ(slots, sizes)
    and every at in 0..slots.size {
      if is_filled(sizes, at) { is_reached(sizes, key_of(slots[at]), at / bucket_size) }
    }
}

spec fn keys_differ(slots: [u64], sizes: [u8]) -> Bool {
  every a in 0..slots.size {
    every b in 0..slots.size {
      if a != b and is_filled(sizes, a) and is_filled(sizes, b) {
        key_of(slots[a]) != key_of(slots[b])
      }
    }
  }
}

spec fn is_reached(sizes: [u8], key: u64, index: Int) -> Bool {
  sizes.size <= 1 << 56 and every bucket in 0..sizes.size {
    if is_on_the_way(bucket, home_of(key, sizes.size), index) { sizes[bucket] == bucket_size }
  }
}

spec fn have_counts(slots: [u64], sizes: [u8]) -> Bool {
  every at in 0..slots.size {
    if is_filled(sizes, at) { count_of(slots[at]) >= 1 }
  }
}

// The buckets that a search has gone through are full, and don't have its key.
spec fn has_passed(slots: [u64], sizes: [u8], key: u64, from: Int, to: Int) -> Bool {
  (every bucket in 0..sizes.size {
    if is_on_the_way(bucket, from, to) { sizes[bucket] == bucket_size }
  })
    and every at in 0..slots.size {
      if is_on_the_way(at / bucket_size, from, to) { key_of(slots[at]) != key }
    }
}

proof fn only_one(slots: [u64], sizes: [u8], at: Int) {
  require is_laid_out(slots, sizes), is_filled(sizes, at)
  claim counted(slots, key_of(slots[at])) == count_of(slots[at])
}

proof fn at_most_one(slots: [u64], sizes: [u8], key: u64) {
  require is_laid_out(slots, sizes)
  claim counted(slots, key) <= large_count
}

proof fn replaces(slots: [u64], at: Int, entry: u64) {
  require 0 <= at < slots.size
  claim every key: u64 {
    counted(slots.with_item_at(at, entry), key)
      == counted(slots, key) - counted([slots[at]], key) + counted([entry], key)
  }
}

// An entry's count can change.
proof fn recounts(slots: [u64], sizes: [u8], at: Int, entry: u64) {
  require is_laid_out(slots, sizes), is_filled(sizes, at), key_of(entry) == key_of(slots[at])

  spec after = slots.with_item_at(at, entry)
  claim is_laid_out(after, sizes)
  claim every key: u64 {
    counted(after, key) == if key == key_of(entry) { count_of(entry) } else { counted(slots, key) }
  }
}

// A search that comes to a bucket with room hasn't missed its key, and the entry can go there.
proof fn stores(slots: [u64], sizes: [u8], index: Int, entry: u64) {
  require is_laid_out(slots, sizes), 0 <= index < sizes.size <= 1 << 56, sizes[index] < bucket_size
  require has_passed(slots, sizes, key_of(entry), home_of(key_of(entry), sizes.size), index)
  require every k in 0..Int(sizes[index]) {
    key_of(slots[index * bucket_size + k]) != key_of(entry)
  }

  spec place = index * bucket_size + sizes[index]
  spec new_slots = slots.with_item_at(place, entry)
  spec new_sizes = sizes.with_item_at(index, u8(sizes[index] + 1))
  claim is_laid_out(new_slots, new_sizes), slots[place] == 0
  claim counted(slots, key_of(entry)) == 0, counted(new_slots, key_of(entry)) == count_of(entry)
  claim every at in 0..slots.size {
    is_filled(new_sizes, at) == (at == place or is_filled(sizes, at))
  }

  prove every at in 0..slots.size {
    if is_filled(sizes, at) { key_of(slots[at]) != key_of(entry) }
  }
}

proof fn fills_from_front(table: PackedTable, index: Int) {
  require 0 <= index < table.sizes.size

  spec (at, size) = (index * bucket_size, table.sizes[index])
  claim table.slots[..at + bucket_size].filter(slot => count_of(slot) >= 1)
    == table.slots[..at].filter(slot => count_of(slot) >= 1) + table.slots[at..at + size]

  (filled, empty) = (table.slots[at..at + size], table.slots[at + size..at + bucket_size])
  prove filled.filter(slot => count_of(slot) >= 1) == filled
  prove empty.filter(slot => count_of(slot) >= 1) == []
}

proof fn has_entries(table: PackedTable, entries: [u64]) {
  require entries == table.slots.filter(slot => count_of(slot) >= 1)
  claim every entry in entries { table.has_entry(entry) }
  claim every key: u64 {
    counted(entries, key) == min(table.count_for(key), large_count)
  }

  prove every key: u64 {
    counted(table.slots, key) == min(table.count_for(key), large_count)
  } by {
    at_most_one(table.slots, table.sizes, key)
  }

  prove every at in 0..table.slots.size {
    if count_of(table.slots[at]) >= 1 { table.has_entry(table.slots[at]) }
  } by {
    only_one(table.slots, table.sizes, at)
  }
}
