// A leaf of the trie, which counts word endings in two array hashes. An ending that's short enough
// to pack is always in the first, and any other is in the second.
part proofs/leaf

import sorted/numbers
import ./byte_table { ByteTable, count_in }
import ./endings { Count, lines_of }
import ./packed_table { PackedTable }
import ./packing {
  Packing, count_of, counted, groups_keep_counts, ignores_count, reads_back, key_of, large_count,
}
import ./tally { total }

pub type Leaf { short: PackedTable = PackedTable.new(), long: ByteTable? = none }

// The count that the leaf has for an ending, or 0.
pub spec fn Leaf.count_for(self, packing: Packing, ending: [u8]) -> Int {
  claim result >= 0, result == 0 or @short.size > 0 or (@long is some(long) and long.size > 0)

  if packing.fits(ending) {
    @short.count_for(packing.key_for(ending))
  } else {
    count_in(@long, ending)
  }
}

// Whether each ending is made of the packing's letters, and is in the right table.
pub spec fn Leaf.suits(self, packing: Packing) -> Bool {
  (every key: u64 { @short.count_for(key) == 0 or packing.is_entry(key) })
    and every ending: List<u8> {
      count_in(@long, ending) == 0 or (ending.size > packing.capacity and packing.is_word(ending))
    }
}

pub fn Leaf.new() -> Leaf {
  claim result.size() == 0, every packing: Packing { result.suits(packing) }

  Leaf {}
}

// The number of different endings.
pub inline fn Leaf.size(self) -> Size { @short.size + (@long?.size else 0) }

// The bytes that the entries take, and those that there's room for.
pub fn Leaf.entry_bytes(self) -> Int { @short.entry_bytes() + (@long?.entry_bytes() else 0) }
pub fn Leaf.room_bytes(self) -> Int { @short.slot_bytes() + (@long?.arena_bytes() else 0) }

// Adds to the ending's count.
pub fn Leaf.add(edit self, packing: Packing, ending: [u8], count: Count) {
  proved require @suits(packing), packing.is_word(ending)
  claim @suits(packing)
  claim every other: List<u8> {
    @count_for(packing, other)
      == (old self).count_for(packing, other) + if other == ending { count } else { 0 }
  }

  proof if packing.fits(ending) { has_own_key(packing, ending) }
  if ending.size <= packing.capacity { return @short.add(packing.pack(ending), count) }

  if @long is none { @long = ByteTable.new() }
  if edit @long is some(long) { long.add(ending, count) }
}

pub fn Leaf.add_packed(edit self, packing: ProofOnly<Packing>, entries: [u64]) {
  proved require @suits(packing), packing.are_ready(entries)
  claim @suits(packing)
  claim every ending: List<u8> {
    @count_for(packing, ending)
      == (old self).count_for(packing, ending) + packing.tallied(entries, ending)
  }

  proof have_endings(packing, entries)
  @short.add_all(entries)
}

// `by_letter[n]` has what follows the first letter, for the endings that begin with letter n.
// `empty_count` is the count of the ending that has no letters, or 0.
pub data Split { empty_count: Int, by_letter: List<Leaf> }

pub spec fn Split.count_for(self, packing: Packing, ending: [u8]) -> Int {
  letter = ending.first() else return @empty_count
  part = @by_letter.get(letter) else return 0
  part.count_for(packing, ending[1..])
}

pub spec fn Split.suits(self, packing: Packing) -> Bool {
  @empty_count >= 0
    and @by_letter.size == packing.letter_count
    and every part in @by_letter { part.suits(packing) }
}

pub fn Leaf.split(self, packing: Packing) -> Split {
  proved require @suits(packing)
  claim result.suits(packing)

  // Every ending keeps its count, even the one that has no letters, and no other gets one.
  claim every ending: List<u8> {
    result.count_for(packing, ending) == @count_for(packing, ending)
  }

  var split = Split { empty_count: 0, by_letter: List.filled(packing.letter_count, Leaf.new()) }
  var entries = @short.entries()
  spec all = entries
  proof are_entries(self, packing, all)
  if @short.has_large_counts() {
    for at, entry in entries {
      invariant split.suits(packing)
      invariant every ending: List<u8> {
        split.count_for(packing, ending)
          == if packing.fits(ending) { @large_total(all[..at], packing.key_for(ending)) } else { 0 }
      }

      proof has_own_ending(packing, entry)
      if count_of(entry) == large_count {
        split.add(packing, packing.unpack(entry), @short.count(entry))
      }
    }

    entries.retain(entry => count_of(entry) < large_count)
  }

  prove entries == all.filter(entry => count_of(entry) < large_count)
  prove every ending: List<u8> {
    split.count_for(packing, ending) + packing.tallied(entries, ending)
      == if packing.fits(ending) { @count_for(packing, ending) } else { 0 }
  } by {
    is_large_or_small(self, all, packing.key_for(ending))
  }

  split.add_packed(packing, entries)
  if @long is some(long) { split.add_long(packing, long) }
  split
}

fn Split.add_packed(edit self, packing: Packing, entries: [u64]) {
  proved require @suits(packing), packing.are_ready(entries)
  claim @suits(packing)
  claim every ending: List<u8> {
    @count_for(packing, ending)
      == (old self).count_for(packing, ending) + packing.tallied(entries, ending)
  }

  proof groups_keep_counts(packing, entries)
  groups = packing.group(entries)
  @empty_count += groups.count_without_letters()
  for letter, edit part in @by_letter {
    invariant @suits(packing)
    invariant every ending: List<u8> {
      @count_for(packing, ending)
        == (old self).count_for(packing, ending)
          + if ending.is_empty() or ending[0] < letter {
            packing.tallied(entries, ending)
          } else {
            0
          }
    }

    part.add_packed(proof_only(packing), groups.after(letter))
  }
}

// This comes last, since it replaces each part's table of long endings.
fn Split.add_long(edit self, packing: Packing, long: ByteTable) {
  proved require @suits(packing)
  proved require every ending: List<u8> {
    (ending.size <= packing.capacity or @count_for(packing, ending) == 0)
      and (long.count_for(ending) == 0
        or (ending.size > packing.capacity and packing.is_word(ending)))
  }

  claim @suits(packing)
  claim every ending: List<u8> {
    @count_for(packing, ending) == (old self).count_for(packing, ending) + long.count_for(ending)
  }

  // An ending that was one letter too long can be packed now.
  var parts = long.split(packing.letter_count, packing.capacity + 1)
  spec (short, tables) = (lines_of(parts.short), parts.by_letter)
  for at, ending in parts.short {
    invariant @suits(packing)
    invariant every word: List<u8> {
      @count_for(packing, word) == (old self).count_for(packing, word) + total(short[..at], word)
    }

    prove short[at] == ending.line(), total(short, ending.letters) >= 1
    @add(packing, ending.letters, ending.count)
  }

  spec packed = self
  for letter, table in take parts.by_letter {
    invariant @suits(packing), @by_letter[letter..] == packed.by_letter[letter..]
    invariant every word: List<u8> {
      @count_for(packing, word)
        == packed.count_for(packing, word)
          + if word.size > packing.capacity + 1 and word[0] < letter {
            long.count_for(word)
          } else {
            0
          }
    }

    prove every rest: List<u8> {
      count_in(table, rest) == 0 or (rest.size > packing.capacity and packing.is_word(rest))
    } by {
      prove long.count_for([u8(letter)] + rest) == 0 or packing.is_word([u8(letter)] + rest)
    }

    prove every word: List<u8> { word.is_empty() or word == [word[0]] + word[1..] }
    @by_letter[letter].long = table
  }
}

fn Split.add(edit self, packing: Packing, ending: [u8], count: Count) {
  proved require @suits(packing), packing.is_word(ending)
  claim @suits(packing)
  claim every other: List<u8> {
    @count_for(packing, other)
      == (old self).count_for(packing, other) + if other == ending { count } else { 0 }
  }

  match ending {
    [] => @empty_count += count
    [letter, ..] => @by_letter[letter].add(packing, ending[1..], count)
  }
}

// Some of a listing. Only a long ending or a large count comes singly.
pub type Run = packed([u64]) | single([u8], Count)

pub fn Run.each(self, packing: Packing, visit: fn([u8], Count)) {
  match self {
    :packed(entries) => for entry in entries { visit(packing.unpack(entry), count_of(entry)) }
    :single(ending, count) => visit(ending, count)
  }
}

// Visits the endings that begin with `prefix`, in order. The leaf itself is never kept sorted.
pub inline fn Leaf.each_in_order(self, packing: Packing, prefix: [u8], visit: fn(Run)) {
  var entries = @short.entries(), done = 0
  packing.retain_prefix(edit entries, prefix)
  numbers.sort_u64s(edit entries)

  if @long is some(long) {
    for ending in long.sorted_endings(prefix) {
      start = packing.pack(ending.letters[..packing.capacity])
      earlier = entries[done..].partition_point(entry => key_of(entry) <= start)
      @each_run(packing, entries[done..done + earlier], visit)
      done += earlier
      visit(:single(ending.letters, ending.count))
    }
  }

  @each_run(packing, entries[done..], visit)
}

inline fn Leaf.each_run(self, packing: Packing, entries: [u64], visit: fn(Run)) {
  var rest = entries
  while @short.has_large_counts() and rest.find_where(e => count_of(e) == large_count) is some(at) {
    if at > 0 { visit(:packed(rest[..at])) }
    visit(:single(packing.unpack(rest[at]), @short.count(rest[at])))
    rest = rest[at + 1..]
  }

  if not rest.is_empty() { visit(:packed(rest)) }
}

// `forms` counts each word as often as it was added.
pub data Totals { words: Int = 0, forms: Int = 0 }

pub fn Totals.add(edit self, more: Totals) {
  @words += more.words
  @forms += more.forms
}

// Counts the endings that begin with `prefix`.
pub fn Leaf.totals(self, packing: Packing, prefix: [u8]) -> Totals {
  var totals = if prefix.is_empty() {
    Totals { words: @short.size, forms: @short.sum_of_counts() }
  } else {
    var entries = @short.entries()
    packing.retain_prefix(edit entries, prefix)
    Totals { words: entries.size, forms: entries.sum(entry => @short.count(entry)) }
  }

  if @long is some(long) {
    for ending in long.endings() {
      if ending.letters.starts_with(prefix) { totals.add(Totals { words: 1, forms: ending.count }) }
    }
  }

  totals
}
