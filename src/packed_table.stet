// An array hash for endings that are short enough to pack, with their counts, into a u64 each.
//
// A bucket is 64 contiguous bytes, which hold up to eight entries from its front. All eight are
// compared at once, so adding takes no branch on whether the ending is new. A full bucket passes
// its further endings to the next.
import ./packing { count_mask, count_of, key_of, large_count }

const bucket_size = 8

// The entries in an average bucket, when the table has just grown and when it has to.
const min_load = 4
const max_load = 6

pub type PackedTable {
  slots: List<u64> = [],         // An empty one is 0, which no entry is, since it has a count.
  large: Map<u64, Int> = Map(),  // By key, the counts that are too large for their entries.
  pub readonly size: Size = 0,   // the number of different endings
}

pub fn PackedTable.new() -> PackedTable { PackedTable {} }

pub fn PackedTable.entry_bytes(self) -> Int { @size * 8 }
pub fn PackedTable.slot_bytes(self) -> Int { @slots.size * 8 }

// Adds each entry's count to that of its ending.
pub fn PackedTable.add_all(edit self, entries: [u64]) {
  @make_room(entries.size)
  var done = 0
  loop {
    (small, new) = add_while_small(edit @slots, entries[done..])
    @size += new
    done += small
    entry = entries.get(done) else return
    @add_with_room(key_of(entry), count_of(entry))
    done += 1
  }
}

pub fn PackedTable.add(edit self, key: u64, count: Int) {
  require count >= 1

  @make_room(1)
  @add_with_room(key, count)
}

fn PackedTable.add_with_room(edit self, key: u64, count: Int) {
  edit slot = @slots[find_slot(@slots, key)]
  if slot == 0 { @size += 1 }
  if count_of(slot) == large_count {
    @large.get_or_insert(key, 0) += count
  } else {
    total = count_of(slot) + count
    if total >= large_count { @large[key] = total }
    slot = key | u64(min(total, large_count))
  }
}

// Stops before an entry that would have a large count. Returns how many entries it added, and how
// many of those were new.
simd fn add_while_small(edit slots: [u64], entries: [u64]) -> (Int, Int) {
  var new = 0
  for done, entry in entries {
    edit slot = slots[find_slot(slots, key_of(entry))]
    if count_of(slot) + count_of(entry) >= large_count { return (done, new) }
    new += Int(slot == 0)
    slot = entry + (slot & count_mask)
  }

  (entries.size, new)
}

// Returns the slot that has the key, or else the empty one where it belongs.
inline fn find_slot(slots: [u64], key: u64) -> Int {
  var at = Int(mix(key).mul_high(u64(slots.size / bucket_size))) * bucket_size
  loop {
    bucket = slots[at..at + bucket_size]
    var fitting: u32 = 0
    for k in 0..bucket_size {
      fitting |= if (key_of(bucket[k]) == key) | (bucket[k] == 0) { u32(1) << k } else { 0 }
    }

    if fitting != 0 { return at + fitting.trailing_zeros() }
    at += bucket_size
    if at == slots.size { at = 0 }
  }
}

// Folds the high half of a product into the low half, so that every bit depends on all the others.
pub inline fn mix(bits: u64) -> u64 {
  factor = u64(0x9e37_79b9_7f4a_7c15)  // 2^64 over the golden ratio
  (bits *% factor) ^ bits.mul_high(factor)
}

inline fn PackedTable.make_room(edit self, more: Int) {
  if @size + more > @slots.size / bucket_size * max_load { @grow(@size + more) }
}

fn PackedTable.grow(edit self, size: Int) {
  entries = @entries()
  @slots = List.filled(size.ceil_div(min_load) * bucket_size, 0)
  place_all(edit @slots, entries)
}

simd fn place_all(edit slots: [u64], entries: [u64]) {
  for entry in entries { slots[find_slot(slots, key_of(entry))] = entry }
}

// Returns the entries in no useful order. `count` gives their counts.
pub simd fn PackedTable.entries(self) -> List<u64> {
  // Each bucket is copied whole, and the next one overwrites its empty slots.
  var found = List.filled(@size + bucket_size, u64(0)), size = 0
  for at in 0..@slots.size by bucket_size {
    bucket = @slots[at..at + bucket_size]
    found[size..size + bucket_size].copy_from(bucket)
    var used: u32 = 0
    for k in 0..bucket_size {
      used |= if bucket[k] != 0 { u32(1) << k } else { 0 }
    }

    size += used.count_ones()
  }

  found.truncate(size)
  found
}

pub fn PackedTable.has_large_counts(self) -> Bool { @large.size > 0 }

// Returns the count of one of the table's entries, however large it is.
pub inline fn PackedTable.count(self, entry: u64) -> Int {
  if count_of(entry) < large_count { return count_of(entry) }
  @large.get(key_of(entry)) else panic("a large count was kept")
}
