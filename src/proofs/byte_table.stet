// How a table's entries lie in its arena, and the lemmas about that.
part of byte_table

const max_list_size = 1 << 48

spec fn bytes_of(line: Line) -> [u8] {
  varint.bytes_of(line.word.size) + line.word + varint.bytes_of(line.count)
}

spec fn encoded(row: [Line]) -> [u8] { row.flat_map(line => bytes_of(line)) }

spec fn is_storable(line: Line) -> Bool {
  line.word.size <= max_list_size and 1 <= line.count <= Int.max_value()
}

spec fn joined(rows: [[Line]]) -> [Line] { rows.flat_map(row => row) }

// The slot of an ending's bucket.
spec fn home(ending: [u8], bucket_count: Int) -> Int {
  opaque

  claim bucket_count < 1 or 0 <= result < bucket_count

  is_real = ending.size <= max_list_size and 1 <= bucket_count <= Int.max_value()
  if is_real { slot_of(hash_of(ending), bucket_count) } else { 0 }
}

spec fn bits_for(ending: [u8]) -> u64 {
  opaque

  if ending.size <= max_list_size { filter_bits(hash_of(ending)) } else { 0 }
}

spec fn passes(filter: u64, ending: [u8]) -> Bool { filter & bits_for(ending) == bits_for(ending) }

spec fn Bucket.limit(self) -> Int { @start() + room_for(@size) }

// No two buckets share a block, and all are before `end`.
spec fn lie_apart(buckets: [Bucket], end: Int) -> Bool {
  end >= 0
    and end % block_size == 0
    and (every bucket in buckets { bucket.limit() <= end })
    and every a in 0..buckets.size {
      every b in 0..buckets.size {
        a == b
          or buckets[a].limit() <= buckets[b].start()
          or buckets[b].limit() <= buckets[a].start()
      }
    }
}

// Whether this bucket could take up `room` bytes, and still lie apart.
spec fn has_room(buckets: [Bucket], slot: Int, room: Int, end: Int) -> Bool {
  0 <= slot < buckets.size
    and buckets[slot].start() + room <= end
    and every other in 0..buckets.size {
      other == slot
        or buckets[other].limit() <= buckets[slot].start()
        or buckets[slot].start() + room <= buckets[other].start()
    }
}

spec fn holds(bucket: Bucket, arena: [u8], row: [Line]) -> Bool {
  bucket.end() <= arena.size and arena[bucket.start()..bucket.end()] == encoded(row)
}

spec fn hold(buckets: [Bucket], arena: [u8], rows: [[Line]]) -> Bool {
  rows.size == buckets.size
    and every slot in 0..rows.size { holds(buckets[slot], arena, rows[slot]) }
}

// Each ending is in one place, which is where its hash and the filter say to look.
spec fn are_hashed(buckets: [Bucket], rows: [[Line]]) -> Bool {
  rows.size == buckets.size and every slot in 0..rows.size {
    is_tally(rows[slot]) and every line in rows[slot] {
      is_storable(line)
        and home(line.word, rows.size) == slot
        and passes(buckets[slot].filter, line.word)
    }
  }
}

spec fn only_moved(buckets: [Bucket], before: [Bucket]) -> Bool {
  buckets.size == before.size and every slot in 0..buckets.size {
    buckets[slot].size == before[slot].size and buckets[slot].filter == before[slot].filter
  }
}

// The bytes that these lines take in one bucket.
spec fn bytes_for(lines: [Line], slot: Int, bucket_count: Int) -> Int {
  claim result >= 0

  lines.sum(line => if home(line.word, bucket_count) == slot { bytes_of(line).size } else { 0 })
}

// The buckets will be `full` once they've taken the rest of the lines.
spec fn is_filling(buckets: [Bucket], full: [Bucket], rest: [Line]) -> Bool {
  buckets.size == full.size and every slot in 0..full.size {
    buckets[slot].block == full[slot].block
      and buckets[slot].filter == full[slot].filter
      and buckets[slot].size + bytes_for(rest, slot, full.size) == full[slot].size
  }
}

// The group has what follows the letter, in the lines that begin with it and aren't short.
spec fn has_rests(group: [Ending], lines: [Line], letter: Int, short_size: Int) -> Bool {
  is_tally(lines_of(group)) and every rest: List<u8> {
    total(lines_of(group), rest)
      == if rest.size >= short_size and 0 <= letter < 256 {
        total(lines, [u8(letter)] + rest)
      } else {
        0
      }
  }
}

proof fn hashes(ending: [u8], bucket_count: Size) {
  require ending.size <= max_list_size, bucket_count >= 1
  claim home(ending, bucket_count) == slot_of(hash_of(ending), bucket_count)
  claim bits_for(ending) == filter_bits(hash_of(ending))
}

// After some of a bucket's entries comes the next, or else the bucket's end.
proof fn comes_next(bucket: Bucket, arena: [u8], row: [Line], done: Int) {
  require holds(bucket, arena, row), 0 <= done <= row.size

  spec at = bucket.start() + encoded(row[..done]).size
  claim (at < bucket.end()) == (done < row.size), at <= bucket.end()
  claim if done < row.size {
    appears_at(arena, bytes_of(row[done]), at)
      and at + bytes_of(row[done]).size <= bucket.end()
      and encoded(row[..done + 1]).size == encoded(row[..done]).size + bytes_of(row[done]).size
  }
}

proof fn lies_between(row: [Line], at: Int) {
  require 0 <= at < row.size
  claim encoded(row) == encoded(row[..at]) + bytes_of(row[at]) + encoded(row[at + 1..])
  claim encoded(row[..at + 1]) == encoded(row[..at]) + bytes_of(row[at])
}

proof fn writes(
  buckets: [Bucket],
  arena: [u8],
  rows: [[Line]],
  slot: Int,
  line: Line,
  new_buckets: [Bucket],
  new_arena: [u8],
) {
  require hold(buckets, arena, rows),
    are_hashed(buckets, rows),
    0 <= slot < rows.size == new_buckets.size

  spec was = buckets[slot]
  spec now = new_buckets[slot]

  require new_buckets == buckets.with_item_at(slot, now),
    now.block == was.block,
    now.filter == was.filter
  require now.size == was.size + bytes_of(line).size, now.end() <= arena.size
  require new_arena == arena[..was.end()] + bytes_of(line) + arena[now.end()..]
  require every other in 0..buckets.size {
    other == slot or buckets[other].end() <= now.start() or now.end() <= buckets[other].start()
  }

  require is_storable(line), home(line.word, rows.size) == slot, passes(was.filter, line.word)
  require total(rows[slot], line.word) == 0

  spec new_rows = rows.with_item_at(slot, rows[slot] + [line])
  claim hold(new_buckets, new_arena, new_rows), are_hashed(new_buckets, new_rows)
}

proof fn fills(buckets: [Bucket], full: [Bucket], end: Int, rest: [Line], new_buckets: [Bucket]) {
  require is_filling(buckets, full, rest),
    lie_apart(full, end),
    rest.size > 0,
    0 < full.size == new_buckets.size

  spec slot = home(rest[0].word, full.size)
  spec was = buckets[slot]
  spec now = new_buckets[slot]

  require new_buckets == buckets.with_item_at(slot, now),
    now.block == was.block,
    now.filter == was.filter
  require now.size == was.size + bytes_of(rest[0]).size

  claim is_filling(new_buckets, full, rest[1..])
  claim every other in 0..buckets.size {
    other == slot or buckets[other].end() <= now.start() or now.end() <= buckets[other].start()
  }
}

proof fn recounts(table: ByteTable, slot: Int, index: Int, count: Count, arena: [u8]) {
  require 0 <= slot < table.rows.size, 0 <= index < table.rows[slot].size

  spec row = table.rows[slot]
  spec line = Line { word: row[index].word, count }
  spec to = table.buckets[slot].start() + encoded(row[..index + 1]).size
  spec from = to - varint.bytes_of(count).size

  require varint.bytes_of(count).size == varint.bytes_of(row[index].count).size
  require 0 <= from, to <= table.arena.size
  require arena == table.arena[..from] + varint.bytes_of(count) + table.arena[to..]

  spec rows = table.rows.with_item_at(slot, row.with_item_at(index, line))
  claim hold(table.buckets, arena, rows), are_hashed(table.buckets, rows)

  new_row = row.with_item_at(index, line)
  lies_between(row, index)
  lies_between(new_row, index)
  prove holds(table.buckets[slot], arena, new_row)
  tally.takes_new_count(row, index, count)
}

// Only an ending's own bucket counts toward it.
proof fn counts_at_home(table: ByteTable, end: Int, ending: [u8]) {
  require 0 <= end <= table.rows.size
  decreases end
  claim total(joined(table.rows[..end]), ending)
    == if home(ending, table.rows.size) < end { table.count_for(ending) } else { 0 }

  if end > 0 { counts_at_home(table, end - 1, ending) }
}

proof fn rows_join(table: ByteTable) {
  spec lines = joined(table.rows)
  claim is_tally(lines), every ending: List<u8> { total(lines, ending) == table.count_for(ending) }

  prove every ending: List<u8> { total(lines, ending) == table.count_for(ending) } by {
    counts_at_home(table, table.rows.size, ending)
  }

  prove every row in table.rows {
    every line in row {
      is_storable(line) and line.count == table.count_for(line.word)
    }
  }

  prove every line in lines {
    is_storable(line) and line.count == table.count_for(line.word)
  }
}
