// An array hash for endings of any length: a hash table from them to their counts, with no pointer
// or header for an entry.
//
// A bucket is a run of bytes that holds its entries back to back, and an entry is
//
//     the ending's length (a varint) | its letters (a byte each) | its count (a varint)
//
// All of a table's buckets lie in one list, the arena, each on a whole number of blocks. A bucket
// that outgrows its blocks moves to the arena's free end. When that runs out, the buckets are
// packed into a new arena, which closes the gaps that they left.
part proofs/byte_table

import ./endings { Count, Ending, lines_of }
import ./packed_table { mix }
import ./tally { Line, is_tally, total }
import ./varint

const block_size = 32

// The number of buckets doubles when they hold more than this many entries on average.
const max_load = 16

// Its bytes begin at block number `block` of the arena. Each of its endings has set two bits of
// `filter`, so about nine in ten new endings are known to be new without reading those bytes.
type Bucket { block: u32 = 0, size: u32 = 0, filter: u64 = 0 }

pub type ByteTable {
  buckets: List<Bucket>,  // Their number is a power of two.
  arena: List<u8> = [],
  free_from: Size = 0,                // No bucket lies at or after this byte.
  pub readonly size: Size = 0,        // the number of different endings
  rows: ProofOnly<List<List<Line>>>,  // what each bucket holds
}
  claim @buckets.size >= 1, @free_from <= @arena.size, lie_apart(@buckets, @free_from)
  claim hold(@buckets, @arena, @rows), are_hashed(@buckets, @rows)
  claim @size == @rows.sum(row => row.size)

// The count that the table has for an ending, or 0.
pub spec fn ByteTable.count_for(self, ending: [u8]) -> Int {
  claim result >= 0, result == 0 or (@size > 0 and ending.size <= max_list_size)

  total(@rows[home(ending, @rows.size)], ending)
}

pub fn ByteTable.new() -> ByteTable {
  claim result.size == 0

  ByteTable { buckets: [Bucket {}], rows: proof_only([[]]) }
}

// The bytes that the entries take, without the gaps between buckets.
pub fn ByteTable.entry_bytes(self) -> Int { @buckets.sum(bucket => Int(bucket.size)) }

pub fn ByteTable.arena_bytes(self) -> Int { @arena.size }

// Adds to the ending's count.
pub fn ByteTable.add(edit self, ending: [u8], count: Count) {
  claim every other: List<u8> {
    @count_for(other) == (old self).count_for(other) + if other == ending { count } else { 0 }
  }

  hash = hash_of(ending)
  slot = slot_of(hash, @buckets.size)
  proof hashes(ending, @buckets.size)
  may_have = @buckets[slot].filter & filter_bits(hash) == filter_bits(hash)
  if may_have and @add_if_present(slot, ending, count) { return }

  prove @count_for(ending) == 0
  @append(slot, ending, count, filter_bits(hash))
  if @size > max_load * @buckets.size { self = ByteTable.packed(@endings()) }
}

fn ByteTable.add_if_present(edit self, slot: Int, ending: [u8], count: Count) -> Bool {
  proved require slot == home(ending, @buckets.size)
  claim result == ((old self).count_for(ending) > 0)
  claim every other: List<u8> {
    @count_for(other)
      == (old self).count_for(other) + if result and other == ending { count } else { 0 }
  }

  bucket = @buckets[slot]
  spec row = @rows[slot]
  spec var done = 0
  var at = bucket.start()
  while at < bucket.end() {
    invariant at == bucket.start() + encoded(row[..done]).size, total(row[..done], ending) == 0

    entry_at = at
    entry = read_entry(@arena, edit at, proof_only(row[done]))
    spec done += 1
    if entry.letters != ending { continue }

    sum = entry.count + count
    proof tally.takes_new_count(row, done - 1, sum)
    if varint.size_of(sum) == varint.size_of(entry.count) {
      var count_at = at - varint.size_of(sum)
      varint.write(edit @arena, edit count_at, sum)
      @rows = proof_only(
        @rows.with_item_at(slot, row.with_item_at(done - 1, Line { word: ending, count: sum }))
      )
      proof recounts(old self, slot, done - 1, sum, @arena)
    } else {
      // The count needs another byte, so the entry is taken out and put back at the bucket's end.
      @remove(slot, entry_at, at, proof_only(done - 1))
      proof hashes(ending, @buckets.size)
      @append(slot, ending, sum, filter_bits(hash_of(ending)))
    }

    return true
  }

  proof comes_next(bucket, @arena, row, done)
  false
}

// Takes the entry at `from..to` out of its bucket.
inline fn ByteTable.remove(edit self, slot: Int, from: Int, to: Int, index: ProofOnly<Int>) {
  proved require 0 <= slot < @rows.size, 0 <= index < @rows[slot].size
  proved require from == @buckets[slot].start() + encoded(@rows[slot][..index]).size
  proved require to == from + bytes_of(@rows[slot][index]).size
  claim @rows == (old @rows).with_item_at(slot, (old @rows)[slot].without(index))

  proof tally.takes_new_count(@rows[slot], index, 1)
  @arena.copy_items(to, from, @buckets[slot].end() - to)
  @buckets[slot].size -= u32(to - from)
  @size -= 1
  @rows = proof_only(@rows.with_item_at(slot, @rows[slot].without(index)))
}

// `by_letter[n]` has what follows the first letter, for the endings that begin with letter n.
// `short` has the endings that were left out of those.
pub data Parts { by_letter: List<ByteTable?>, short: List<Ending> }

pub spec fn count_in(table: ByteTable?, ending: [u8]) -> Int {
  if table is some(there) { there.count_for(ending) } else { 0 }
}

// Splits the endings by their first letter, but for those of at most `short_size` letters.
pub fn ByteTable.split(self, letter_count: Size, short_size: Size) -> Parts {
  claim result.by_letter.size == letter_count
  claim every ending: List<u8> {
    total(lines_of(result.short), ending)
      == if ending.size <= short_size { @count_for(ending) } else { 0 }
  }

  claim every letter in 0..letter_count {
    every rest: List<u8> {
      count_in(result.by_letter[letter], rest)
        == if rest.size >= short_size and letter < 256 {
          @count_for([u8(letter)] + rest)
        } else {
          0
        }
    }
  }

  var groups = List.filled(letter_count, List<Ending>()), short = List<Ending>()
  all = @endings()
  spec lines = lines_of(all)
  for at, ending in all {
    invariant every word: List<u8> {
      total(lines_of(short), word)
        == if word.size <= short_size { total(lines[..at], word) } else { 0 }
    }

    invariant every letter in 0..letter_count {
      has_rests(groups[letter], lines[..at], letter, short_size)
    }

    proof tally.is_first(lines, at)
    prove lines[..at + 1] == lines[..at] + [ending.line()]
    if ending.letters.size <= short_size {
      short.push(ending)
    } else {
      rest = Ending { ..ending, letters: ending.letters[1..] }
      spec letter = ending.letters[0]
      prove ending.letters == [letter] + rest.letters
      proof if letter < letter_count { tally.takes_new_word(lines_of(groups[letter]), rest.line()) }
      groups[ending.letters[0]].push(rest)
    }
  }

  var by_letter = List<ByteTable?>()
  for letter, group in groups {
    invariant by_letter.size == letter
    invariant every i in 0..letter {
      every rest: List<u8> {
        count_in(by_letter[i], rest) == total(lines_of(groups[i]), rest)
      }
    }

    by_letter.push(if group.is_empty() { none } else { ByteTable.packed(group) })
  }

  prove every letter in 0..min(letter_count, 256) {
    every rest: List<u8> {
      total(lines, [u8(letter)] + rest) == @count_for([u8(letter)] + rest)
    }
  } by {
    prove every line in lines { line.word.size <= max_list_size }
  }

  Parts { by_letter, short }
}

// Makes a table of endings that differ. It measures the buckets first, so that none has to move. It
// leaves no free end, since many a table never grows again.
fn ByteTable.packed(entries: [Ending]) -> ByteTable {
  spec lines = lines_of(entries)
  proved require is_tally(lines)
  claim every ending: List<u8> { result.count_for(ending) == total(lines, ending) }

  var bucket_count = 1
  while entries.size > max_load * bucket_count { bucket_count *= 2 }

  var buckets = List.filled(bucket_count, Bucket {}), slots = List.filled(entries.size, 0)
  for index, entry in entries {
    invariant every slot in 0..bucket_count {
      buckets[slot].size == bytes_for(lines[..index], slot, bucket_count)
    }

    invariant every i in 0..index {
      slots[i] == home(lines[i].word, bucket_count)
        and passes(buckets[slots[i]].filter, lines[i].word)
    }

    proof hashes(entry.letters, bucket_count)
    hash = hash_of(entry.letters)
    slots[index] = slot_of(hash, bucket_count)
    edit bucket = buckets[slots[index]]
    bucket.size += u32(entry_size(entry.letters, entry.count))
    bucket.filter |= filter_bits(hash)
  }

  var used = 0
  spec measured = buckets
  spec var full: [Bucket] = []
  for slot, edit bucket in buckets {
    invariant full.size == slot, lie_apart(full, used), buckets[slot..] == measured[slot..]
    invariant every i in 0..slot {
      full[i] == Bucket { ..measured[i], block: buckets[i].block }
        and buckets[i] == Bucket { ..full[i], size: 0 }
    }

    bucket.block = u32(used / block_size)
    used += room_for(bucket.size)
    spec full = full + [bucket]
    bucket.size = 0
  }

  var arena = List.filled(used, u8(0))
  spec var rows: [[Line]] = List.filled(bucket_count, 0).map(_ => lines[..0])
  for index, entry in entries {
    invariant arena.size == used, is_filling(buckets, full, lines[index..])
    invariant hold(buckets, arena, rows),
      are_hashed(buckets, rows),
      rows.sum(row => row.size) == index
    invariant every ending: List<u8> {
      total(rows[home(ending, bucket_count)], ending) == total(lines[..index], ending)
    }

    spec (slot, line) = (slots[index], lines[index])
    spec (buckets_before, arena_before) = (buckets, arena)
    buckets[slots[index]].write_entry(edit arena, entry.letters, entry.count)
    prove line.word == entry.letters, line.count == entry.count
    proof {
      tally.is_first(lines, index)
      fills(buckets_before, full, used, lines[index..], buckets)
      writes(buckets_before, arena_before, rows, slot, line, buckets, arena)
    }

    spec rows = rows.with_item_at(slot, rows[slot] + [line])
  }

  ByteTable { buckets, arena, free_from: used, size: entries.size, rows: proof_only(rows) }
}

// Returns the endings that begin with `prefix`, in order. The table itself is never kept sorted.
pub fn ByteTable.sorted_endings(self, prefix: [u8]) -> List<Ending> {
  spec lines = lines_of(result)
  claim tally.is_in_order(lines), every line in lines { @count_for(line.word) > 0 }
  claim every ending: List<u8> {
    total(lines, ending) == if ending.starts_with(prefix) { @count_for(ending) } else { 0 }
  }

  var found = @endings()
  spec all = lines_of(found)
  prove every line in all { @count_for(line.word) > 0 }
  if not prefix.is_empty() { found.retain(ending => ending.letters.starts_with(prefix)) }
  prove lines_of(found) == tally.starting_with(all, prefix)
  endings.sort(edit found)
  proof tally.sorts_chosen(all, prefix, lines_of(found))
  found
}

// Returns them in no useful order.
pub fn ByteTable.endings(self) -> List<Ending> {
  spec lines = lines_of(result)
  claim is_tally(lines), every ending: List<u8> { total(lines, ending) == @count_for(ending) }

  var found = List<Ending>()
  found.reserve(@size)
  for slot, bucket in @buckets {
    spec row = @rows[slot]
    spec var done = 0
    var at = bucket.start()
    while at < bucket.end() {
      invariant 0 <= done <= row.size, at == bucket.start() + encoded(row[..done]).size
      invariant lines_of(found) == joined(@rows[..slot]) + row[..done]

      proof comes_next(bucket, @arena, row, done)
      found.push(read_entry(@arena, edit at, proof_only(row[done])))
      spec done += 1
    }

    proof comes_next(bucket, @arena, row, done)
  }

  proof rows_join(self)
  found
}

// Puts an entry at the end of a bucket that doesn't have its ending.
fn ByteTable.append(edit self, slot: Int, ending: [u8], count: Count, bits: u64) {
  proved require slot == home(ending, @buckets.size), @count_for(ending) == 0
  proved require passes(bits, ending)
  spec line = Line { word: ending, count }
  claim @rows == (old @rows).with_item_at(slot, (old @rows)[slot] + [line])

  @buckets[slot].filter |= bits
  old_size = Int(@buckets[slot].size)
  new_size = old_size + entry_size(ending, count)
  if new_size > room_for(old_size) { @move_bucket(slot, room_for(new_size)) }
  spec before = self
  @buckets[slot].write_entry(edit @arena, ending, count)
  @size += 1
  proof writes(before.buckets, before.arena, @rows, slot, line, @buckets, @arena)
  @rows = proof_only(@rows.with_item_at(slot, @rows[slot] + [line]))
}

// Moves a bucket to the free end of the arena, and gives it `room` bytes there.
fn ByteTable.move_bucket(edit self, slot: Int, room: Int) {
  proved require 0 <= slot < @buckets.size, room % block_size == 0, room >= @buckets[slot].size
  claim @rows == old @rows,
    only_moved(@buckets, old @buckets),
    has_room(@buckets, slot, room, @free_from)

  if @free_from + room > @arena.size { @repack(room) }
  edit bucket = @buckets[slot]
  @arena.copy_items(bucket.start(), @free_from, Int(bucket.size))
  bucket.block = u32(@free_from / block_size)
  @free_from += room
}

// Packs the buckets into a new arena that has at least `wanted` bytes free, and half as much again
// as they take. Less would save memory, and more would save repacking.
fn ByteTable.repack(edit self, wanted: Int) {
  proved require wanted >= 0
  claim @rows == old @rows, only_moved(@buckets, old @buckets), @free_from + wanted <= @arena.size

  used = @buckets.sum(bucket => room_for(bucket.size))
  var arena = List.filled(used + used / 2 + wanted, u8(0)), at = 0
  for slot, edit bucket in @buckets {
    invariant only_moved(@buckets, old @buckets), @buckets[slot..] == (old @buckets)[slot..]
    invariant at == (old @buckets)[..slot].sum(each => room_for(each.size))
    invariant lie_apart(@buckets[..slot], at),
      every i in 0..slot { holds(@buckets[i], arena, @rows[i]) }

    prove holds(bucket, @arena, @rows[slot])
    arena[at..at + bucket.size].copy_from(@arena[bucket.start()..bucket.end()])
    bucket.block = u32(at / block_size)
    at += room_for(bucket.size)
  }

  @arena = arena
  @free_from = at
}

inline fn room_for(size: Size) -> Int { size.round_up(block_size) }

inline fn Bucket.start(self) -> Int { Int(@block) * block_size }
inline fn Bucket.end(self) -> Int { @start() + @size }

// The bucket has to have room for the entry.
inline fn Bucket.write_entry(edit self, edit arena: [u8], ending: [u8], count: Count) {
  spec bytes = bytes_of(Line { word: ending, count })
  claim self == Bucket { ..old self, size: @size },
    @size == old @size + bytes.size,
    @end() <= arena.size
  claim arena == (old arena)[..(old self).end()] + bytes + (old arena)[@end()..]

  var at = @end()
  varint.write(edit arena, edit at, ending.size)
  arena[at..at + ending.size].copy_from(ending)
  at += ending.size
  varint.write(edit arena, edit at, count)
  @size = u32(at - @start())
}

// Reads the entry at `at`, and moves `at` past it.
inline fn read_entry(arena: [u8], edit at: Int, line: ProofOnly<Line>) -> Ending {
  proved require is_storable(line), appears_at(arena, bytes_of(line), at)
  claim result.line() == line, at == old at + bytes_of(line).size

  length = varint.read(arena, edit at, proof_only(line.word.size))
  letters = arena[at..at + length]
  at += length
  Ending { letters, count: varint.read(arena, edit at, proof_only(line.count)) }
}

inline fn entry_size(ending: [u8], count: Count) -> Int {
  varint.size_of(ending.size) + ending.size + varint.size_of(count)
}

// Hashes eight letters at a time. Endings mostly differ in their last few letters, so each step
// folds the high half of a product into the low half, which picks the slot.
inline fn hash_of(ending: [u8]) -> u64 {
  claim never panics
  claim terminates

  var hash = u64(ending.size), at = 0
  while at + 8 < ending.size {
    hash = mix(hash ^ ending.load_le64(at))
    at += 8
  }

  mix(mix(hash ^ ending[at..].load_le64_padded()))
}

// The slot comes from the hash's low bits, and the filter's bits from its high ones.
inline fn slot_of(hash: u64, bucket_count: Int) -> Int {
  require bucket_count >= 1

  Int(hash & u64(bucket_count - 1))
}

inline fn filter_bits(hash: u64) -> u64 {
  (u64(1) << (hash >> 58)) | (u64(1) << ((hash >> 52) & 63))
}
