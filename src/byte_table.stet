// An array hash for endings of any length: a hash table from them to their counts, with no pointer
// or header for an entry.
//
// A bucket is a run of bytes that holds its entries back to back, and an entry is
//
//     the ending's length (a varint) | its letters (a byte each) | its count (a varint)
//
// All of a table's buckets lie in one list, the arena, each on a whole number of blocks. A bucket
// that outgrows its blocks moves to the arena's free end. When that runs out, the buckets are
// packed into a new arena, which closes the gaps that they left.
import ./endings { Ending }
import ./packed_table { mix }
import ./varint

pub type Count = Int where it >= 1

const block_size = 32

// The number of buckets doubles when they hold more than this many entries on average.
const max_load = 16

// Its bytes begin at block number `block` of the arena. Each of its endings has set two bits of
// `filter`, so about nine in ten new endings are known to be new without reading those bytes.
type Bucket { block: u32 = 0, size: u32 = 0, filter: u64 = 0 }

pub type ByteTable {
  buckets: List<Bucket>,  // Their number is a power of two.
  arena: List<u8> = [],
  free_from: Size = 0,          // No bucket lies at or after this byte.
  pub readonly size: Size = 0,  // the number of different endings
}

// Where an entry's parts are in the arena.
type Entry { letters_at: Int, count_at: Int, count: Count }

pub fn ByteTable.new() -> ByteTable { ByteTable { buckets: [Bucket {}] } }

// The bytes that the entries take, without the gaps between buckets.
pub fn ByteTable.entry_bytes(self) -> Int { @buckets.sum(bucket => Int(bucket.size)) }

pub fn ByteTable.arena_bytes(self) -> Int { @arena.size }

// Adds to the ending's count.
pub fn ByteTable.add(edit self, ending: [u8], count: Count) {
  hash = hash_of(ending)
  slot = slot_of(hash, @buckets.size)
  may_have = @buckets[slot].filter & filter_bits(hash) == filter_bits(hash)
  if may_have and @add_if_present(slot, ending, count) { return }

  @append(slot, ending, count)
  @buckets[slot].filter |= filter_bits(hash)
  @size += 1
  if @size > max_load * @buckets.size { self = ByteTable.packed(@entries(), @arena) }
}

fn ByteTable.add_if_present(edit self, slot: Int, ending: [u8], count: Count) -> Bool {
  bucket = @buckets[slot]
  var at = bucket.start()
  while at < bucket.end() {
    entry_at = at
    entry = read_entry(@arena, edit at)
    if entry.letters(@arena) != ending { continue }

    total = entry.count + count
    if varint.size_of(total) == at - entry.count_at {
      var count_at = entry.count_at
      varint.write(edit @arena, edit count_at, total)
    } else {
      // The count needs another byte, so the entry is taken out and put back at the bucket's end.
      @arena.copy_items(at, entry_at, bucket.end() - at)
      @buckets[slot].size -= u32(at - entry_at)
      @append(slot, ending, total)
    }

    return true
  }

  false
}

// Returns a table for each letter, of what follows it in the endings that begin with it. Endings of
// at most `short_size` letters are left out, and passed to `visit_short` instead.
pub fn ByteTable.split(
  self,
  letter_count: Size,
  short_size: Size,
  visit_short: fn([u8], Count),
) -> List<ByteTable?> {
  var groups = List.filled(letter_count, List<Entry>())
  @each_entry(entry => {
    ending = entry.letters(@arena)
    if ending.size <= short_size {
      visit_short(ending, entry.count)
    } else {
      groups[ending[0]].push(Entry { ..entry, letters_at: entry.letters_at + 1 })
    }
  })

  groups.map(group => if group.is_empty() { none } else { ByteTable.packed(group, @arena) })
}

// Makes a table of entries that lie in `source`, and whose endings differ. It measures the buckets
// first, so that none has to move. It leaves no free end, since many a table never grows again.
fn ByteTable.packed(entries: [Entry], source: [u8]) -> ByteTable {
  var bucket_count = 1
  while entries.size > max_load * bucket_count { bucket_count *= 2 }

  var buckets = List.filled(bucket_count, Bucket {}), slots = List.filled(entries.size, 0)
  for index, entry in entries {
    hash = hash_of(entry.letters(source))
    slots[index] = slot_of(hash, bucket_count)
    edit bucket = buckets[slots[index]]
    bucket.size += u32(entry_size(entry.letters(source), entry.count))
    bucket.filter |= filter_bits(hash)
  }

  var used = 0
  for edit bucket in buckets {
    bucket.block = u32(used / block_size)
    used += room_for(bucket.size)
    bucket.size = 0
  }

  var arena = List.filled(used, u8(0))
  for index, entry in entries {
    buckets[slots[index]].write_entry(edit arena, entry.letters(source), entry.count)
  }

  ByteTable { buckets, arena, free_from: used, size: entries.size }
}

// Visits each ending with its count, in no useful order.
pub inline fn ByteTable.each(self, visit: fn([u8], Count)) {
  @each_entry(entry => visit(entry.letters(@arena), entry.count))
}

// Visits the endings that begin with `prefix`, in order. The table itself is never kept sorted.
pub inline fn ByteTable.each_in_order(self, prefix: [u8], visit: fn([u8], Count)) {
  for ending in @sorted_endings(prefix) { visit(@arena[ending.start..ending.end], ending.count) }
}

fn ByteTable.sorted_endings(self, prefix: [u8]) -> List<Ending> {
  var found = List<Ending>()
  @each_entry(entry => if entry.letters(@arena).starts_with(prefix) {
    found.push(Ending { start: entry.letters_at, end: entry.count_at, count: entry.count })
  })

  endings.sort(edit found, @arena)
  found
}

inline fn ByteTable.each_entry(self, visit: fn(Entry)) {
  for bucket in @buckets {
    var at = bucket.start()
    while at < bucket.end() { visit(read_entry(@arena, edit at)) }
  }
}

fn ByteTable.entries(self) -> List<Entry> {
  var found = List<Entry>()
  found.reserve(@size)
  @each_entry(entry => found.push(entry))
  found
}

inline fn Entry.letters(self, arena: [u8]) -> [u8] { arena[@letters_at..@count_at] }

// Puts an entry at the end of a bucket that doesn't have its ending.
fn ByteTable.append(edit self, slot: Int, ending: [u8], count: Count) {
  old_size = Int(@buckets[slot].size)
  new_size = old_size + entry_size(ending, count)
  if new_size > room_for(old_size) { @move_bucket(slot, room_for(new_size)) }
  @buckets[slot].write_entry(edit @arena, ending, count)
}

// Moves a bucket to the free end of the arena, and gives it `room` bytes there.
fn ByteTable.move_bucket(edit self, slot: Int, room: Int) {
  if @free_from + room > @arena.size { @repack(room) }
  edit bucket = @buckets[slot]
  @arena.copy_items(bucket.start(), @free_from, Int(bucket.size))
  bucket.block = u32(@free_from / block_size)
  @free_from += room
}

// Packs the buckets into a new arena that has at least `wanted` bytes free, and half as much again
// as they take. Less would save memory, and more would save repacking.
fn ByteTable.repack(edit self, wanted: Int) {
  used = @buckets.sum(bucket => room_for(bucket.size))
  var arena = List.filled(used + used / 2 + wanted, u8(0)), at = 0
  for edit bucket in @buckets {
    arena[at..at + bucket.size].copy_from(@arena[bucket.start()..bucket.end()])
    bucket.block = u32(at / block_size)
    at += room_for(bucket.size)
  }

  @arena = arena
  @free_from = at
}

inline fn room_for(size: Int) -> Int { size.round_up(block_size) }

inline fn Bucket.start(self) -> Int { Int(@block) * block_size }
inline fn Bucket.end(self) -> Int { @start() + @size }

// The bucket has to have room for the entry.
inline fn Bucket.write_entry(edit self, edit arena: [u8], ending: [u8], count: Count) {
  var at = @end()
  varint.write(edit arena, edit at, ending.size)
  arena[at..at + ending.size].copy_from(ending)
  at += ending.size
  varint.write(edit arena, edit at, count)
  @size = u32(at - @start())
}

// Reads the entry at `at`, and moves `at` past it.
inline fn read_entry(arena: [u8], edit at: Int) -> Entry {
  length = varint.read(arena, edit at)
  letters_at = at
  at += length
  Entry { letters_at, count_at: letters_at + length, count: varint.read(arena, edit at) }
}

inline fn entry_size(ending: [u8], count: Count) -> Int {
  varint.size_of(ending.size) + ending.size + varint.size_of(count)
}

// Hashes eight letters at a time. Endings mostly differ in their last few letters, so each step
// folds the high half of a product into the low half, which picks the slot.
inline fn hash_of(ending: [u8]) -> u64 {
  var hash = u64(ending.size), at = 0
  while at + 8 < ending.size {
    hash = mix(hash ^ ending.load_le64(at))
    at += 8
  }

  mix(mix(hash ^ ending[at..].load_le64_padded()))
}

// The slot comes from the hash's low bits, and the filter's bits from its high ones.
inline fn slot_of(hash: u64, bucket_count: Int) -> Int { Int(hash & u64(bucket_count - 1)) }

inline fn filter_bits(hash: u64) -> u64 {
  (u64(1) << (hash >> 58)) | (u64(1) << ((hash >> 52) & 63))
}
