// The lemmas about how letters lie in an entry's bits.
part of packing

// A key's bits below its letters are 0, and those include the count's.
pub proof fn leaves_room(packing: Packing, ending: [u8]) {
  require packing.fits(ending)
  decreases ending.size

  spec key = packing.key_for(ending)
  spec bits = packing.letter_bits
  claim 0 <= ending.size * bits <= key_bits
  claim key <<% (ending.size * bits) == 0
  claim key & count_mask == 0

  if not ending.is_empty() {
    leaves_room(packing, ending[1..])
    bits_below(u64(ending[0]) + 1, packing.key_for(ending[1..]), bits, ending[1..].size * bits)
  }

  bits_of_count(key, ending.size * bits)
}

proof fn bits_below(code: u64, rest: u64, bits: LetterBits, used: Int) {
  require 0 <= used <= key_bits - bits, rest <<% used == 0

  spec key = (code <<% (64 - bits)) | (rest >> bits)
  claim key <<% (used + bits) == 0 by bits
  claim key <<% bits == rest by bits
  claim if code < 1 << bits { key >> (64 - bits) == code } by bits
}

proof fn bits_of_count(key: u64, used: Int) {
  require 0 <= used <= key_bits, key <<% used == 0
  claim key & count_mask == 0 by bits
}

// A key has its first letter on top, and then the key of the rest.
proof fn first_and_rest(packing: Packing, ending: [u8]) {
  require packing.fits(ending)

  spec key = packing.key_for(ending)
  spec bits = packing.letter_bits
  claim if ending.is_empty() { key == 0 }
  claim packing.first_code(key) == if ending.is_empty() { 0 } else { Int(ending[0]) + 1 }
  claim if not ending.is_empty() { key <<% bits == packing.key_for(ending[1..]) }

  if not ending.is_empty() {
    leaves_room(packing, ending[1..])
    bits_below(u64(ending[0]) + 1, packing.key_for(ending[1..]), bits, ending[1..].size * bits)
  }
}

proof fn reads_letters(packing: Packing, ending: [u8], most: Int) {
  require packing.fits(ending), ending.size <= most
  decreases ending.size
  claim packing.letters_in(packing.key_for(ending), most) == ending

  first_and_rest(packing, ending)
  if not ending.is_empty() { reads_letters(packing, ending[1..], most - 1) }
}

pub proof fn reads_back(packing: Packing, ending: [u8], entry: u64) {
  require packing.fits(ending)
  claim (key_of(entry) == packing.key_for(ending))
    == (packing.is_entry(entry) and packing.ending_of(entry) == ending)
  claim packing.key_for(ending) & count_mask == 0

  reads_letters(packing, ending, packing.capacity)
  leaves_room(packing, ending)
}

// What `first_code` and `without_first` do to the entry's ending.
pub proof fn takes_apart(packing: Packing, entry: u64) {
  spec ending = packing.ending_of(entry)
  spec rest = packing.without_first(entry)
  claim if packing.is_entry(entry) {
    packing.first_code(entry) == if ending.is_empty() { 0 } else { Int(ending[0]) + 1 }
  }

  claim if packing.is_entry(entry) and not ending.is_empty() {
    packing.is_entry(rest) and packing.ending_of(rest) == ending[1..]
  }

  claim count_of(rest) == count_of(entry)

  bits_of_entry(entry, packing.letter_bits)
  if packing.is_entry(entry) {
    first_and_rest(packing, ending)
    if not ending.is_empty() { reads_back(packing, ending[1..], rest) }
  }
}

proof fn bits_of_entry(entry: u64, bits: LetterBits) {
  spec rest = (key_of(entry) <<% bits) | (entry & count_mask)
  claim entry >> (64 - bits) == key_of(entry) >> (64 - bits) by bits
  claim key_of(rest) == key_of(entry) <<% bits, count_of(rest) == count_of(entry) by bits
}

pub proof fn keys_are_in_order(packing: Packing, a: [u8], b: [u8]) {
  require packing.fits(a), packing.fits(b)
  decreases a.size
  claim (packing.key_for(a) < packing.key_for(b)) == (a < b)
  claim (packing.key_for(a) == packing.key_for(b)) == (a == b)

  first_and_rest(packing, a)
  first_and_rest(packing, b)
  bits_in_order(packing.key_for(a), packing.key_for(b), packing.letter_bits)
  if not a.is_empty() and not b.is_empty() and a[0] == b[0] {
    keys_are_in_order(packing, a[1..], b[1..])
  }
}

proof fn bits_in_order(a: u64, b: u64, bits: LetterBits) {
  claim (a < b)
    == if a >> (64 - bits) == b >> (64 - bits) {
      a <<% bits < b <<% bits
    } else {
      a >> (64 - bits) < b >> (64 - bits)
    } by bits

  claim (a == b) == (a >> (64 - bits) == b >> (64 - bits) and a <<% bits == b <<% bits) by bits
}

// Two keys are joined by a shift.
pub proof fn joins(packing: Packing, a: [u8], b: [u8]) {
  require packing.fits(a)
  decreases a.size

  spec bits = packing.letter_bits
  claim 0 <= a.size * bits <= key_bits
  claim packing.key_for(a + b) == packing.key_for(a) | (packing.key_for(b) >> (a.size * bits))

  if not a.is_empty() {
    joins(packing, a[1..], b)
    bits_joined(
      (u64(a[0]) + 1) <<% (64 - bits),
      packing.key_for(a[1..]),
      packing.key_for(b),
      bits,
      a[1..].size * bits,
    )
  }
}

proof fn bits_joined(top: u64, a: u64, b: u64, bits: LetterBits, used: Int) {
  require 0 <= used <= key_bits - bits
  claim top | ((a | (b >> used)) >> bits) == (top | (a >> bits)) | (b >> (used + bits)) by bits
}

proof fn adds_letter(packing: Packing, ending: [u8], at: Int) {
  require packing.fits(ending), 0 <= at < ending.size

  spec bits = packing.letter_bits
  claim 0 < (at + 1) * bits <= key_bits
  claim packing.key_for(ending[..at + 1])
    == packing.key_for(ending[..at]) | ((u64(ending[at]) + 1) <<% (64 - (at + 1) * bits))

  joins(packing, ending[..at], [ending[at]])
  unfold packing.key_for([ending[at]]) 2
  bits_moved(u64(ending[at]) + 1, bits, at * bits)
}

proof fn bits_moved(code: u64, bits: LetterBits, used: Int) {
  require 0 <= used <= key_bits - bits, code < 1 << bits
  claim (code <<% (64 - bits)) >> used == code <<% (64 - (used + bits)) by bits
}

// An ending begins with a prefix if its key's top bits are the prefix's.
proof fn begins_alike(packing: Packing, entry: u64, prefix: [u8]) {
  require packing.is_entry(entry), packing.fits(prefix), not prefix.is_empty()

  spec used = prefix.size * packing.letter_bits
  claim 0 < used <= key_bits
  claim (entry >> (64 - used) == packing.key_for(prefix) >> (64 - used))
    == packing.ending_of(entry).starts_with(prefix)

  ending = packing.ending_of(entry)
  start = ending.first_items(prefix.size)
  leaves_room(packing, prefix)
  leaves_room(packing, start)
  keys_are_in_order(packing, start, prefix)
  joins(packing, start, ending[start.size..])
  prove start + ending[start.size..] == ending
  prove packing.key_for(start) <<% used == 0 by {
    bits_of_less(packing.key_for(start), start.size * packing.letter_bits, used)
  }

  prove key_of(entry) == packing.key_for(start) | (packing.key_for(ending[start.size..]) >> used)
  bits_on_top(entry, packing.key_for(start), packing.key_for(ending[start.size..]), used)
  bits_alike(packing.key_for(start), packing.key_for(prefix), used)
}

proof fn bits_of_less(key: u64, used: Int, more: Int) {
  require 0 <= used <= more <= key_bits, key <<% used == 0
  claim key <<% more == 0 by bits
}

proof fn bits_on_top(entry: u64, start: u64, rest: u64, used: Int) {
  require 0 < used <= key_bits, key_of(entry) == start | (rest >> used)
  claim entry >> (64 - used) == start >> (64 - used)

  prove entry >> (64 - used) == key_of(entry) >> (64 - used) by bits
  prove (start | (rest >> used)) >> (64 - used) == start >> (64 - used) by bits
}

proof fn bits_alike(a: u64, b: u64, used: Int) {
  require 0 < used <= key_bits, a <<% used == 0, b <<% used == 0
  claim (a >> (64 - used) == b >> (64 - used)) == (a == b) by bits
}

spec fn Packing.group_start(self, entries: [u64], code: Int) -> Int {
  decreases max(code, 0)
  claim result >= 0

  if code <= 0 {
    0
  } else {
    @group_start(entries, code - 1) + @group_of(entries, code - 1).size
  }
}

// Each group has its share of the first `done` entries, up to its place in `next`.
spec fn Packing.are_grouped(self, entries: [u64], done: Int, grouped: [u64], next: [Int]) -> Bool {
  0 <= done <= entries.size and next.size == @letter_count + 1 and every code in 0..next.size {
    from = @group_start(entries, code)
    from <= next[code] <= grouped.size
      and grouped[from..next[code]] == @group_of(entries[..done], code)
  }
}

proof fn adds_to_group(packing: Packing, entries: [u64], at: Int) {
  require 0 <= at < entries.size
  claim every code in 0..packing.letter_count + 1 {
    packing.group_of(entries[..at + 1], code)
      == packing.group_of(entries[..at], code)
        + if code == packing.first_code(entries[at]) {
          [packing.without_first(entries[at])]
        } else {
          []
        }
  }
}

proof fn starts_after(packing: Packing, entries: [u64], code: Int) {
  require code >= 0
  decreases code
  claim packing.group_start(entries, code)
    == entries.count(entry => packing.first_code(entry) < code)

  if code > 0 { starts_after(packing, entries, code - 1) }
}

proof fn groups_lie_apart(packing: Packing, entries: [u64]) {
  claim every code in 0..packing.letter_count + 1 {
    packing.group_start(entries, code) <= entries.size
  } by {
    starts_after(packing, entries, code)
  }

  claim every b in 0..packing.letter_count + 1 {
    every a in 0..b {
      packing.group_start(entries, a + 1) <= packing.group_start(entries, b)
    }
  }
}

proof fn places(packing: Packing, entries: [u64], at: Int, grouped: [u64], next: [Int]) {
  require packing.are_grouped(entries, at, grouped, next), at < entries.size

  spec code = packing.first_code(entries[at])

  require code < next.size, 0 <= next[code] < grouped.size

  spec after = grouped.with_item_at(next[code], packing.without_first(entries[at]))
  claim packing.are_grouped(entries, at + 1, after, next.with_item_at(code, next[code] + 1))

  adds_to_group(packing, entries, at)
  groups_lie_apart(packing, entries)
  prove every i in 0..next.size {
    next[i] + Int(i == code) <= packing.group_start(entries, i + 1)
  }
}

// Grouping entries keeps each ending's count, under its first letter.
pub proof fn groups_keep_counts(packing: Packing, entries: [u64]) {
  require packing.are_ready(entries)
  claim every code in 1..packing.letter_count + 1 {
    packing.are_ready(packing.group_of(entries, code))
  } by {
    prove every entry in entries {
      packing.first_code(entry) != code or packing.are_ready([packing.without_first(entry)])
    } by {
      takes_apart(packing, entry)
    }
  }

  claim packing.group_of(entries, 0).sum(entry => count_of(entry))
      == packing.tallied(entries, []) by {
    prove every entry in entries {
      (packing.first_code(entry) == 0) == (key_of(entry) == packing.key_for([]))
        and count_of(packing.without_first(entry)) == count_of(entry)
    } by {
      takes_apart(packing, entry)
      reads_back(packing, [], entry)
    }
  }

  claim every ending: List<u8> {
    if ending.size > 0 and ending[0] < packing.letter_count {
      packing.tallied(packing.group_of(entries, Int(ending[0]) + 1), ending[1..])
        == packing.tallied(entries, ending)
    }
  } by {
    if ending.size > 0 and ending[0] < packing.letter_count {
      group_keeps_count(packing, entries, ending)
    }
  }
}

proof fn group_keeps_count(packing: Packing, entries: [u64], ending: [u8]) {
  require packing.are_ready(entries), ending.size > 0, ending[0] < packing.letter_count
  decreases entries.size

  spec code = Int(ending[0]) + 1
  claim packing.tallied(packing.group_of(entries, code), ending[1..])
    == packing.tallied(entries, ending)

  if entries.size > 0 {
    at = entries.size - 1
    group_keeps_count(packing, entries[..at], ending)
    adds_to_group(packing, entries, at)
    prove entries[..at + 1] == entries
    takes_apart(packing, entries[at])
    prove ending == [ending[0]] + ending[1..]
    if packing.fits(ending) { reads_back(packing, ending, entries[at]) }
    if packing.fits(ending[1..]) {
      reads_back(packing, ending[1..], packing.without_first(entries[at]))
    }
  }
}

// An entry's count has no part in its ending.
pub proof fn ignores_count(packing: Packing, entry: u64) {
  claim packing.ending_of(key_of(entry)) == packing.ending_of(entry)
  claim packing.is_entry(key_of(entry)) == packing.is_entry(entry)
}

// A key can be put after an entry's ending, if there's room.
pub proof fn joins_entries(packing: Packing, head: u64, tail: u64) {
  require packing.is_entry(head), packing.is_entry(tail), count_of(tail) == 0

  spec a = packing.ending_of(head)
  spec b = packing.ending_of(tail)

  require a.size + b.size <= packing.capacity

  spec shift = a.size * packing.letter_bits
  spec joined = head | (tail >> shift)
  claim 0 <= shift <= key_bits
  claim packing.is_entry(joined),
    packing.ending_of(joined) == a + b,
    count_of(joined) == count_of(head)

  joins(packing, a, b)
  prove tail == key_of(tail)
  reads_back(packing, a + b, joined)
  bits_beside_count(head, tail >> shift)
}

proof fn bits_beside_count(head: u64, rest: u64) {
  require (key_of(head) | rest) & count_mask == 0
  claim key_of(head | rest) == key_of(head) | rest, count_of(head | rest) == count_of(head) by bits
}
