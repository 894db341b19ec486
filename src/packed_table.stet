// An array hash for endings that are short enough to pack, with their counts, into a u64 each.
//
// A bucket is 64 contiguous bytes, which hold up to eight entries from its front. All eight are
// compared at once. A full bucket passes its further endings to the next.
part proofs/packed_table

import ./packing { are_small, count_mask, count_of, counted, key_of, large_count }

const bucket_size = 8

// The entries in an average bucket, when the table has just grown and when it has to.
const min_load = 4
const max_load = 6

pub type PackedTable {
  slots: List<u64> = [],
  // The entries in each bucket. A new one's place comes from here and not from the search, so the
  // processor can go on to the next ending before the search is done.
  sizes: List<u8> = [],
  large: Map<u64, Int> = Map(),  // By key, the counts that are too large for their entries.
  pub readonly size: Size = 0,   // the number of different endings
}
  claim is_laid_out(@slots, @sizes), @size == @sizes.sum(size => Int(size))
  claim have_counts(@slots, @sizes)
  // A count is in `large` just if its entry has the mark.
  claim every key: u64 { @large.has(key) == (counted(@slots, key) == large_count) }
  claim every _, count in @large { count >= large_count }

// The count that the table has for a key, or 0.
pub spec fn PackedTable.count_for(self, key: u64) -> Int {
  claim result >= 0, result == 0 or @size > 0

  @large.get(key) else counted(@slots, key)
}

// Whether the entry has its key's count, or the mark if that's large.
pub spec fn PackedTable.has_entry(self, entry: u64) -> Bool {
  1 <= count_of(entry) == min(@count_for(key_of(entry)), large_count)
}

pub fn PackedTable.new() -> PackedTable {
  claim result.size == 0, every key: u64 { result.count_for(key) == 0 }

  PackedTable {}
}

pub fn PackedTable.entry_bytes(self) -> Int { @size * 8 }
pub fn PackedTable.slot_bytes(self) -> Int { @slots.size * 8 }

// Adds each entry's count to that of its ending.
pub fn PackedTable.add_all(edit self, entries: [u64]) {
  proved require are_small(entries)
  claim every key: u64 {
    @count_for(key) == (old self).count_for(key) + counted(entries, key)
  }

  @make_room(entries.size)
  var done = 0
  loop {
    invariant 0 <= done <= entries.size
    invariant every key: u64 {
      @count_for(key) == (old self).count_for(key) + counted(entries[..done], key)
    }

    (small, new) = add_while_small(edit @slots, edit @sizes, entries[done..])
    @size += new
    done += small
    entry = entries.get(done) else return
    @add_with_room(key_of(entry), count_of(entry))
    done += 1
  }
}

pub fn PackedTable.add(edit self, key: u64, count: Int) {
  require count >= 1
  proved require key_of(key) == key
  claim every other: u64 {
    @count_for(other) == (old self).count_for(other) + if other == key { count } else { 0 }
  }

  @make_room(1)
  @add_with_room(key, count)
}

fn PackedTable.add_with_room(edit self, key: u64, count: Int) {
  proved require key_of(key) == key, count >= 1
  claim every other: u64 {
    @count_for(other) == (old self).count_for(other) + if other == key { count } else { 0 }
  }

  (place, is_new) = put_if_new(edit @slots, edit @sizes, key)
  spec before = @slots
  proof replaces(old @slots, place, key)
  prove every other: u64 { counted(before, other) == counted(old @slots, other) }
  @size += Int(is_new)
  edit slot = @slots[place]
  if count_of(slot) == large_count {
    @large.get_or_insert(key, 0) += count
  } else {
    total = count_of(slot) + count
    if total >= large_count { @large[key] = total }
    slot = key | u64(min(total, large_count))
    prove key_of(slot) == key, count_of(slot) == min(total, large_count)
    proof recounts(before, @sizes, place, slot)
  }
}

// Stops before an entry that would make a count large. Returns how many entries it added, and how
// many of those were new.
simd fn add_while_small(edit slots: [u64], edit sizes: [u8], entries: [u64]) -> (Int, Int) {
  proved require is_laid_out(slots, sizes), have_counts(slots, sizes)
  proved require every entry in entries { count_of(entry) >= 1 }
  spec added = result.0
  claim is_laid_out(slots, sizes), have_counts(slots, sizes), 0 <= added <= entries.size
  claim sizes.sum(size => Int(size)) == (old sizes).sum(size => Int(size)) + result.1
  claim every key: u64 {
    counted(slots, key) == counted(old slots, key) + counted(entries[..added], key)
  }

  claim if are_small(entries) {
    every key: u64 {
      (counted(slots, key) == large_count) == (counted(old slots, key) == large_count)
    }
  }

  claim if added == entries.size { true } else { counted(slots, key_of(entries[added])) > 0 }

  var new = 0
  for done, entry in entries {
    invariant is_laid_out(slots, sizes), have_counts(slots, sizes)
    invariant sizes.sum(size => Int(size)) == (old sizes).sum(size => Int(size)) + new
    invariant every key: u64 {
      counted(slots, key) == counted(old slots, key) + counted(entries[..done], key)
    }

    (place, is_new) = put_if_new(edit slots, edit sizes, entry)
    if is_new {
      new += 1
    } else {
      if count_of(slots[place]) + count_of(entry) >= large_count { return (done, new) }
      proof recounts(slots, sizes, place, slots[place] +% (entry & count_mask))
      slots[place] += entry & count_mask
    }
  }

  (entries.size, new)
}

// Stores the entry unless its key is there already. Returns that key's slot, and whether it's new.
inline fn put_if_new(edit slots: [u64], edit sizes: [u8], entry: u64) -> (Int, Bool) {
  proved require is_laid_out(slots, sizes)
  spec place = result.0
  spec is_new = result.1
  claim is_laid_out(slots, sizes), is_filled(sizes, place), key_of(slots[place]) == key_of(entry)
  claim counted(slots, key_of(entry)) == count_of(slots[place])
  claim if not is_new { slots == old slots and sizes == old sizes }
  claim if is_new {
    slots == (old slots).with_item_at(place, entry)
      and counted(old slots, key_of(entry)) == 0
      and (old slots)[place] == 0
      and sizes.sum(size => Int(size)) == (old sizes).sum(size => Int(size)) + 1
      and every at in 0..slots.size {
        is_filled(sizes, at) == (at == place or is_filled(old sizes, at))
      }
  }

  var index = home_of(key_of(entry), sizes.size)
  spec home = index
  loop {
    // So the first bucket that has room is the last that could have the key.
    invariant has_passed(old slots, old sizes, key_of(entry), home, index)

    at = index * bucket_size
    edit bucket = slots[at..at + bucket_size]
    first = first_with_key(bucket, entry)

    // An empty slot looks like the key of the ending that has no letters.
    size = Int(sizes[index])
    if first < size { return (at + first, false) }

    if size < bucket_size {
      proof stores(slots, sizes, index, entry)
      bucket[size] = entry
      sizes[index] = u8(size + 1)
      return (at + size, true)
    }

    index = if index + 1 == sizes.size { 0 } else { index + 1 }
  }
}

inline fn home_of(key: u64, bucket_count: Size) -> Int {
  claim if bucket_count > 0 { 0 <= result < bucket_count }

  Int(mix(key).mul_high(u64(bucket_count)))
}

// Returns the first of the bucket's slots that has the entry's key, or a number past them all.
inline fn first_with_key(bucket: [u64], entry: u64) -> Int {
  proved require bucket.size == bucket_size
  claim result >= 0
  claim if result < bucket_size { key_of(bucket[result]) == key_of(entry) } else { result == 32 }
  claim every k in 0..bucket_size { k >= result or key_of(bucket[k]) != key_of(entry) }

  var same: u32 = 0
  for k in 0..bucket_size {
    same |= if (bucket[k] ^ entry) <= count_mask { u32(1) << k } else { 0 }
  }

  same.trailing_zeros()
}

// Folds the high half of a product into the low half, so that every bit depends on all the others.
pub inline fn mix(bits: u64) -> u64 {
  factor = u64(0x9e37_79b9_7f4a_7c15)  // 2^64 over the golden ratio
  (bits *% factor) ^ bits.mul_high(factor)
}

inline fn PackedTable.make_room(edit self, more: Int) {
  claim every key: u64 { @count_for(key) == (old self).count_for(key) }

  if @size + more > @sizes.size * max_load { @grow(@size + more) }
}

fn PackedTable.grow(edit self, size: Int) {
  claim every key: u64 { @count_for(key) == (old self).count_for(key) }

  entries = @entries()
  @sizes = List.filled(size.ceil_div(min_load), 0)
  @slots = List.filled(@sizes.size * bucket_size, 0)
  (_added, new) = add_while_small(edit @slots, edit @sizes, entries)
  @size = new

  // They're all new, so it doesn't stop.
  prove _added == entries.size

  prove every key: u64 { counted(@slots, key) == counted(old @slots, key) } by {
    at_most_one(old @slots, old @sizes, key)
  }
}

// Returns the entries in no useful order. `count` gives their counts.
pub simd fn PackedTable.entries(self) -> List<u64> {
  claim result.size == @size, every entry in result { @has_entry(entry) }
  claim every key: u64 { counted(result, key) == min(@count_for(key), large_count) }

  // Each bucket is copied whole, and the next one overwrites its empty slots.
  var found = List.filled(@size + bucket_size, u64(0)), end = 0
  for index, size in @sizes {
    invariant end == @sizes[..index].sum(size => Int(size)), end <= found.size

    proof fills_from_front(self, index)
    found[end..end + bucket_size].copy_from(@slots.chunk(index, bucket_size))
    end += size
  }

  found.truncate(end)
  proof has_entries(self, found)
  found
}

pub fn PackedTable.has_large_counts(self) -> Bool {
  claim result or every key: u64 { @count_for(key) < large_count }

  @large.size > 0
}

// Returns the count of one of the table's entries, however large it is.
pub inline fn PackedTable.count(self, entry: u64) -> Int {
  claim if @has_entry(entry) { result == @count_for(key_of(entry)) }

  if count_of(entry) < large_count { return count_of(entry) }
  @large.get(key_of(entry)) else panic("a large count was kept")
}

pub simd fn PackedTable.sum_of_counts(self) -> Int {
  var sum = 0
  for slot in @slots { sum += count_of(slot) }
  for _, count in @large { sum += count - large_count }
  sum
}
