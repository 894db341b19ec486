// An array hash for endings that are short enough to pack, with their counts, into a u64 each.
//
// A bucket is 64 contiguous bytes, which hold up to eight entries from its front. All eight are
// compared at once. A full bucket passes its further endings to the next.
import ./packing { count_mask, count_of, key_of, large_count }

const bucket_size = 8

// The entries in an average bucket, when the table has just grown and when it has to.
const min_load = 4
const max_load = 6

pub type PackedTable {
  slots: List<u64> = [],
  // The entries in each bucket. A new one's place comes from here and not from the search, so the
  // processor can go on to the next ending before the search is done.
  sizes: List<u8> = [],
  large: Map<u64, Int> = Map(),  // By key, the counts that are too large for their entries.
  pub readonly size: Size = 0,   // the number of different endings
}

pub fn PackedTable.new() -> PackedTable { PackedTable {} }

pub fn PackedTable.entry_bytes(self) -> Int { @size * 8 }
pub fn PackedTable.slot_bytes(self) -> Int { @slots.size * 8 }

// Adds each entry's count to that of its ending.
pub fn PackedTable.add_all(edit self, entries: [u64]) {
  @make_room(entries.size)
  var done = 0
  loop {
    (small, new) = add_while_small(edit @slots, edit @sizes, entries[done..])
    @size += new
    done += small
    entry = entries.get(done) else return
    @add_with_room(key_of(entry), count_of(entry))
    done += 1
  }
}

pub fn PackedTable.add(edit self, key: u64, count: Int) {
  require count >= 1

  @make_room(1)
  @add_with_room(key, count)
}

fn PackedTable.add_with_room(edit self, key: u64, count: Int) {
  (place, is_new) = put_if_new(edit @slots, edit @sizes, key)
  @size += Int(is_new)
  edit slot = @slots[place]
  if count_of(slot) == large_count {
    @large.get_or_insert(key, 0) += count
  } else {
    total = count_of(slot) + count
    if total >= large_count { @large[key] = total }
    slot = key | u64(min(total, large_count))
  }
}

// Stops before an entry that would make a count large. Returns how many entries it added, and how
// many of those were new.
simd fn add_while_small(edit slots: [u64], edit sizes: [u8], entries: [u64]) -> (Int, Int) {
  var new = 0
  for done, entry in entries {
    (place, is_new) = put_if_new(edit slots, edit sizes, entry)
    if is_new {
      new += 1
    } else {
      if count_of(slots[place]) + count_of(entry) >= large_count { return (done, new) }
      slots[place] += entry & count_mask
    }
  }

  (entries.size, new)
}

// Stores the entry unless its key is there already. Returns that key's slot, and whether it's new.
inline fn put_if_new(edit slots: [u64], edit sizes: [u8], entry: u64) -> (Int, Bool) {
  var index = Int(mix(key_of(entry)).mul_high(u64(sizes.size)))
  loop {
    at = index * bucket_size
    edit bucket = slots[at..at + bucket_size]
    var same: u32 = 0
    for k in 0..bucket_size {
      same |= if (bucket[k] ^ entry) <= count_mask { u32(1) << k } else { 0 }
    }

    // An empty slot looks like the key of the ending that has no letters.
    size = Int(sizes[index])
    if same != 0 and same.trailing_zeros() < size { return (at + same.trailing_zeros(), false) }
    if size < bucket_size {
      bucket[size] = entry
      sizes[index] = u8(size + 1)
      return (at + size, true)
    }

    index = if index + 1 == sizes.size { 0 } else { index + 1 }
  }
}

// Folds the high half of a product into the low half, so that every bit depends on all the others.
pub inline fn mix(bits: u64) -> u64 {
  factor = u64(0x9e37_79b9_7f4a_7c15)  // 2^64 over the golden ratio
  (bits *% factor) ^ bits.mul_high(factor)
}

inline fn PackedTable.make_room(edit self, more: Int) {
  if @size + more > @sizes.size * max_load { @grow(@size + more) }
}

fn PackedTable.grow(edit self, size: Int) {
  entries = @entries()
  @sizes = List.filled(size.ceil_div(min_load), 0)
  @slots = List.filled(@sizes.size * bucket_size, 0)
  _ = add_while_small(edit @slots, edit @sizes, entries)  // They're all new, so it doesn't stop.
}

// Returns the entries in no useful order. `count` gives their counts.
pub simd fn PackedTable.entries(self) -> List<u64> {
  // Each bucket is copied whole, and the next one overwrites its empty slots.
  var found = List.filled(@size + bucket_size, u64(0)), end = 0
  for index, size in @sizes {
    found[end..end + bucket_size].copy_from(@slots.chunk(index, bucket_size))
    end += size
  }

  found.truncate(end)
  found
}

pub fn PackedTable.has_large_counts(self) -> Bool { @large.size > 0 }

// Returns the count of one of the table's entries, however large it is.
pub inline fn PackedTable.count(self, entry: u64) -> Int {
  if count_of(entry) < large_count { return count_of(entry) }
  @large.get(key_of(entry)) else panic("a large count was kept")
}

pub simd fn PackedTable.sum_of_counts(self) -> Int {
  var sum = 0
  for slot in @slots { sum += count_of(slot) }
  for _, count in @large { sum += count - large_count }
  sum
}
