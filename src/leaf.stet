// A leaf of the trie, which counts word endings in two array hashes. An ending that's short enough
// to pack is always in the first, and any other is in the second.
part proofs/leaf

import sorted/numbers
import ./byte_table { ByteTable, count_in }
import ./endings { Count, Ending, lines_of }
import ./packed_table { PackedTable }
import ./packing {
  Packing, count_of, counted, groups_keep_counts, ignores_count, keys_are_in_order, reads_back,
  key_of, large_count,
}
import ./tally { Line, all_before, is_in_order, is_tally, total }

pub type Leaf { short: PackedTable = PackedTable.new(), long: ByteTable? = none }

// The count that the leaf has for an ending, or 0.
pub spec fn Leaf.count_for(self, packing: Packing, ending: [u8]) -> Int {
  claim result >= 0, result == 0 or not @is_empty()

  if packing.fits(ending) {
    @short.count_for(packing.key_for(ending))
  } else {
    count_in(@long, ending)
  }
}

// Whether each ending is made of the packing's letters, and is in the right table.
pub spec fn Leaf.suits(self, packing: Packing) -> Bool {
  (every key: u64 { @short.count_for(key) == 0 or packing.is_entry(key) })
    and every ending: List<u8> {
      count_in(@long, ending) == 0 or (ending.size > packing.capacity and packing.is_word(ending))
    }
}

pub spec fn Leaf.is_empty(self) -> Bool { @short.size == 0 and (@long?.size else 0) == 0 }

pub fn Leaf.new() -> Leaf {
  claim result.is_empty(), every packing: Packing { result.suits(packing) }

  Leaf {}
}

// The number of different endings.
pub inline fn Leaf.size(self) -> Size { @short.size + (@long?.size else 0) }

// The bytes that the entries take, and those that there's room for.
pub fn Leaf.entry_bytes(self) -> Int { @short.entry_bytes() + (@long?.entry_bytes() else 0) }
pub fn Leaf.room_bytes(self) -> Int { @short.slot_bytes() + (@long?.arena_bytes() else 0) }

// Adds to the ending's count.
pub fn Leaf.add(edit self, packing: Packing, ending: [u8], count: Count) {
  proved require @suits(packing), packing.is_word(ending)
  claim @suits(packing)
  claim every other: List<u8> {
    @count_for(packing, other)
      == (old self).count_for(packing, other) + if other == ending { count } else { 0 }
  }

  proof if packing.fits(ending) { has_own_key(packing, ending) }
  if ending.size <= packing.capacity { return @short.add(packing.pack(ending), count) }

  if @long is none { @long = ByteTable.new() }
  if edit @long is some(long) { long.add(ending, count) }
}

pub fn Leaf.add_packed(edit self, packing: ProofOnly<Packing>, entries: [u64]) {
  proved require @suits(packing), packing.are_ready(entries)
  claim @suits(packing)
  claim every ending: List<u8> {
    @count_for(packing, ending)
      == (old self).count_for(packing, ending) + packing.tallied(entries, ending)
  }

  proof have_endings(packing, entries)
  @short.add_all(entries)
}

// `by_letter[n]` has what follows the first letter, for the endings that begin with letter n.
// `empty_count` is the count of the ending that has no letters, or 0.
pub data Split { empty_count: Int, by_letter: List<Leaf> }

pub spec fn Split.count_for(self, packing: Packing, ending: [u8]) -> Int {
  letter = ending.first() else return @empty_count
  part = @by_letter.get(letter) else return 0
  part.count_for(packing, ending[1..])
}

pub spec fn Split.suits(self, packing: Packing) -> Bool {
  @empty_count >= 0
    and @by_letter.size == packing.letter_count
    and every part in @by_letter { part.suits(packing) }
}

pub fn Leaf.split(self, packing: Packing) -> Split {
  proved require @suits(packing)
  claim result.suits(packing)

  // Every ending keeps its count, even the one that has no letters, and no other gets one.
  claim every ending: List<u8> {
    result.count_for(packing, ending) == @count_for(packing, ending)
  }

  var split = Split { empty_count: 0, by_letter: List.filled(packing.letter_count, Leaf.new()) }
  var entries = @short.entries()
  spec all = entries
  proof are_entries(self, packing, all)
  if @short.has_large_counts() {
    for at, entry in entries {
      invariant split.suits(packing)
      invariant every ending: List<u8> {
        split.count_for(packing, ending)
          == if packing.fits(ending) { @large_total(all[..at], packing.key_for(ending)) } else { 0 }
      }

      proof has_own_ending(packing, entry)
      if count_of(entry) == large_count {
        split.add(packing, packing.unpack(entry), @short.count(entry))
      }
    }

    entries.retain(entry => count_of(entry) < large_count)
  }

  prove entries == all.filter(entry => count_of(entry) < large_count)
  prove every ending: List<u8> {
    split.count_for(packing, ending) + packing.tallied(entries, ending)
      == if packing.fits(ending) { @count_for(packing, ending) } else { 0 }
  } by {
    is_large_or_small(self, all, packing.key_for(ending))
  }

  split.add_packed(packing, entries)
  if @long is some(long) { split.add_long(packing, long) }
  split
}

fn Split.add_packed(edit self, packing: Packing, entries: [u64]) {
  proved require @suits(packing), packing.are_ready(entries)
  claim @suits(packing)
  claim every ending: List<u8> {
    @count_for(packing, ending)
      == (old self).count_for(packing, ending) + packing.tallied(entries, ending)
  }

  proof groups_keep_counts(packing, entries)
  groups = packing.group(entries)
  @empty_count += groups.count_without_letters()
  for letter, edit part in @by_letter {
    invariant every ending: List<u8> {
      @count_for(packing, ending)
        == (old self).count_for(packing, ending)
          + if ending.is_empty() or ending[0] < letter {
            packing.tallied(entries, ending)
          } else {
            0
          }
    }

    part.add_packed(proof_only(packing), groups.after(letter))
  }
}

// This comes last, since it replaces each part's table of long endings.
fn Split.add_long(edit self, packing: Packing, long: ByteTable) {
  proved require @suits(packing)
  proved require every ending: List<u8> {
    (ending.size <= packing.capacity or @count_for(packing, ending) == 0)
      and (long.count_for(ending) == 0
        or (ending.size > packing.capacity and packing.is_word(ending)))
  }

  claim @suits(packing)
  claim every ending: List<u8> {
    @count_for(packing, ending) == (old self).count_for(packing, ending) + long.count_for(ending)
  }

  // An ending that was one letter too long can be packed now.
  var parts = long.split(packing.letter_count, packing.capacity + 1)
  spec (short, tables) = (lines_of(parts.short), parts.by_letter)
  for at, ending in parts.short {
    invariant @suits(packing)
    invariant every word: List<u8> {
      @count_for(packing, word) == (old self).count_for(packing, word) + total(short[..at], word)
    }

    prove short[at] == ending.line(), total(short, ending.letters) >= 1
    @add(packing, ending.letters, ending.count)
  }

  spec packed = self
  for letter, table in take parts.by_letter {
    invariant @suits(packing), @by_letter[letter..] == packed.by_letter[letter..]
    invariant every word: List<u8> {
      @count_for(packing, word)
        == packed.count_for(packing, word)
          + if word.size > packing.capacity + 1 and word[0] < letter {
            long.count_for(word)
          } else {
            0
          }
    }

    prove every rest: List<u8> {
      count_in(table, rest) == 0 or (rest.size > packing.capacity and packing.is_word(rest))
    } by {
      prove long.count_for([u8(letter)] + rest) == 0 or packing.is_word([u8(letter)] + rest)
    }

    prove every word: List<u8> { word.is_empty() or word == [word[0]] + word[1..] }
    @by_letter[letter].long = table
  }
}

fn Split.add(edit self, packing: Packing, ending: [u8], count: Count) {
  proved require @suits(packing), packing.is_word(ending)
  claim @suits(packing)
  claim every other: List<u8> {
    @count_for(packing, other)
      == (old self).count_for(packing, other) + if other == ending { count } else { 0 }
  }

  match ending {
    [] => @empty_count += count
    [letter, ..] => @by_letter[letter].add(packing, ending[1..], count)
  }
}

// Some of a listing. Only a long ending or a large count comes singly.
pub type Run = packed([u64]) | single([u8], Count)

pub fn Run.each(self, packing: Packing, visit: fn([u8], Count)) {
  match self {
    :packed(entries) => for entry in entries { visit(packing.unpack(entry), count_of(entry)) }
    :single(ending, count) => visit(ending, count)
  }
}

// Some of a leaf's endings, in order. `packed` is `from..to` of the entries.
pub type Sorted { entries: List<u64>, stretches: List<Stretch> }

type Stretch = packed(from: Int, to: Int) | large(u64, Count) | single([u8], Count)

// The endings and counts that `each_run` visits.
pub spec fn Sorted.lines(self, packing: Packing) -> [Line] {
  lines_in(@stretches, packing, @entries)
}

spec fn lines_in(stretches: [Stretch], packing: Packing, entries: [u64]) -> [Line] {
  stretches.flat_map(stretch => stretch.lines(packing, entries))
}

spec fn Stretch.lines(self, packing: Packing, entries: [u64]) -> [Line] {
  match self {
    :packed(from, to) => (entries.slice(from, to) else []).map(entry => Line {
      word: packing.ending_of(entry),
      count: count_of(entry),
    })
    :large(entry, count) => [Line { word: packing.ending_of(entry), count }]
    :single(ending, count) => [Line { word: ending, count }]
  }
}

// Has only the ending with no letters.
pub fn Sorted.of_empty(count: Count) -> Sorted {
  claim every packing: Packing { result.lines(packing) == [Line { word: [], count }] }

  Sorted { entries: [], stretches: [:single([], count)] }
}

pub inline fn Sorted.each_run(self, packing: Packing, visit: fn(Run)) {
  for stretch in @stretches {
    match stretch {
      :packed(from, to) => visit(:packed(@entries[from..to]))
      :large(entry, count) => visit(:single(packing.unpack(entry), count))
      :single(ending, count) => visit(:single(ending, count))
    }
  }
}

// Returns the endings that begin with `prefix`. The leaf itself is never kept sorted.
pub fn Leaf.sorted(self, packing: Packing, prefix: [u8]) -> Sorted {
  proved require @suits(packing), packing.is_word(prefix)
  claim is_in_order(result.lines(packing))
  claim every ending: List<u8> {
    total(result.lines(packing), ending)
      == if ending.starts_with(prefix) { @count_for(packing, ending) } else { 0 }
  }

  entries = @sorted_entries(packing, prefix)
  endings: List<Ending> = if @long is some(long) { long.sorted_endings(prefix) } else { [] }
  spec (short, longer) = (@short_lines(packing, entries), lines_of(endings))
  prove every line in longer {
    line.word.size > packing.capacity and packing.is_word(line.word)
  }

  var stretches = List<Stretch>(), done = 0
  stretches.reserve(endings.size + 1)
  for at, ending in endings {
    invariant 0 <= done <= entries.size

    // What's been taken from both lists is in order, and comes before all that's left.
    invariant is_merged(lines_in(stretches, packing, entries), short, done, longer, at)

    spec merged = lines_in(stretches, packing, entries)
    prove longer[at] == ending.line()
    end = done + entries_before(packing, entries[done..], ending.letters)
    @add_stretches(proof_only(packing), entries, done, end, edit stretches)
    stretches.push(:single(ending.letters, ending.count))
    prove every i in done..entries.size {
      (short[i].word < longer[at].word) == (i < end) and short[i].word != longer[at].word
    }

    proof merges(merged, short, done, end, longer, at)
    done = end
  }

  @add_stretches(proof_only(packing), entries, done, entries.size, edit stretches)
  prove every word: List<u8> {
    total(lines_in(stretches, packing, entries), word) == total(short, word) + total(longer, word)
  }

  Sorted { entries, stretches }
}

inline fn Leaf.sorted_entries(self, packing: Packing, prefix: [u8]) -> List<u64> {
  proved require @suits(packing), packing.is_word(prefix)
  spec lines = @short_lines(packing, result)
  claim every entry in result { packing.is_entry(entry) and @short.has_entry(entry) }
  claim is_in_order(lines), result.sorted((a, b) => a < b)
  claim every ending: List<u8> {
    total(lines, ending)
      == if packing.fits(ending) and ending.starts_with(prefix) {
        @count_for(packing, ending)
      } else {
        0
      }
  }

  var entries = @short.entries()
  spec all = entries
  proof are_entries(self, packing, all)
  packing.retain_prefix(edit entries, prefix)
  spec chosen = entries
  numbers.sort_u64s(edit entries)
  proof sorts_entries(self, packing, all, prefix, chosen, entries)
  entries
}

// Returns how many of the sorted entries come before an ending that's too long to pack.
inline fn entries_before(packing: Packing, entries: [u64], long: [u8]) -> Int {
  proved require long.size > packing.capacity, packing.is_word(long)
  proved require entries.sorted((a, b) => a < b), every entry in entries { packing.is_entry(entry) }
  claim 0 <= result <= entries.size
  claim every i in 0..entries.size { (packing.ending_of(entries[i]) < long) == (i < result) }

  start = packing.pack(long[..packing.capacity])
  prove every entry in entries {
    (key_of(entry) <= start) == (packing.ending_of(entry) < long)
  } by {
    keys_are_in_order(packing, packing.ending_of(entry), long[..packing.capacity])
    is_before_longer(packing.ending_of(entry), long, packing.capacity)
  }

  entries.partition_point(entry => key_of(entry) <= start)
}

// Adds entries `from..to`, with a stretch of its own for each that has a large count.
inline fn Leaf.add_stretches(
  self,
  packing: ProofOnly<Packing>,
  entries: [u64],
  from: Int,
  to: Int,
  edit stretches: List<Stretch>,
) {
  proved require 0 <= from <= to <= entries.size, every entry in entries { @short.has_entry(entry) }
  spec short = @short_lines(packing, entries)
  spec earlier = lines_in(old stretches, packing, entries)
  claim lines_in(stretches, packing, entries) == earlier + short[from..to]

  var done = from
  while @short.has_large_counts()
      and entries[done..to].find_where(e => count_of(e) == large_count) is some(small) {
    invariant from <= done <= to,
      lines_in(stretches, packing, entries) == earlier + short[from..done]

    at = done + small
    prove Stretch.packed(done, at).lines(packing, entries) == short[done..at]
    if small > 0 { stretches.push(:packed(done, at)) }
    stretches.push(:large(entries[at], @short.count(entries[at])))
    done = at + 1
  }

  prove Stretch.packed(done, to).lines(packing, entries) == short[done..to]
  if done < to { stretches.push(:packed(done, to)) }
}

// `forms` counts each word as often as it was added.
pub data Totals { words: Int = 0, forms: Int = 0 }

pub fn Totals.add(edit self, more: Totals) {
  @words += more.words
  @forms += more.forms
}

// Counts the endings that begin with `prefix`.
pub fn Leaf.totals(self, packing: Packing, prefix: [u8]) -> Totals {
  var totals = if prefix.is_empty() {
    Totals { words: @short.size, forms: @short.sum_of_counts() }
  } else {
    var entries = @short.entries()
    packing.retain_prefix(edit entries, prefix)
    Totals { words: entries.size, forms: entries.sum(entry => @short.count(entry)) }
  }

  if @long is some(long) {
    for ending in long.endings() {
      if ending.letters.starts_with(prefix) { totals.add(Totals { words: 1, forms: ending.count }) }
    }
  }

  totals
}
