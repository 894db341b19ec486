// A leaf of the trie, which counts word endings in two array hashes. An ending that's short enough
// to pack is always in the first, and any other is in the second.
import sorted/numbers
import ./byte_table { ByteTable }
import ./endings { Count }
import ./packed_table { PackedTable }
import ./packing { Packing, count_of, key_of, large_count }

pub type Leaf { short: PackedTable = PackedTable.new(), long: ByteTable? = none }

pub fn Leaf.new() -> Leaf { Leaf {} }

// The number of different endings.
pub inline fn Leaf.size(self) -> Size { @short.size + (@long?.size else 0) }

// The bytes that the entries take, and those that there's room for.
pub fn Leaf.entry_bytes(self) -> Int { @short.entry_bytes() + (@long?.entry_bytes() else 0) }
pub fn Leaf.room_bytes(self) -> Int { @short.slot_bytes() + (@long?.arena_bytes() else 0) }

// Adds to the ending's count.
pub fn Leaf.add(edit self, packing: Packing, ending: [u8], count: Count) {
  if ending.size <= packing.capacity { return @short.add(packing.pack(ending), count) }

  if @long is none { @long = ByteTable.new() }
  if edit @long is some(long) { long.add(ending, count) }
}

pub fn Leaf.add_packed(edit self, entries: [u64]) { @short.add_all(entries) }

// `by_letter[n]` has what follows the first letter, for the endings that begin with letter n.
// `empty_count` is the count of the ending that has no letters, or 0.
pub data Split { empty_count: Int, by_letter: List<Leaf> }

pub fn Leaf.split(self, packing: Packing) -> Split {
  var split = Split { empty_count: 0, by_letter: List.filled(packing.letter_count, Leaf {}) }
  var entries = @short.entries()
  if @short.has_large_counts() {
    for entry in entries {
      if count_of(entry) == large_count {
        split.add(packing, packing.unpack(entry), @short.count(entry))
      }
    }

    entries.retain(entry => count_of(entry) < large_count)
  }

  groups = packing.group(entries)
  split.empty_count += groups.count_without_letters()
  for letter, edit part in split.by_letter { part.add_packed(groups.after(letter)) }

  if @long is some(long) {
    // An ending that was one letter too long can be packed now.
    var parts = long.split(packing.letter_count, packing.capacity + 1)
    for ending in parts.short { split.add(packing, ending.letters, ending.count) }
    for letter, table in take parts.by_letter { split.by_letter[letter].long = table }
  }

  split
}

fn Split.add(edit self, packing: Packing, ending: [u8], count: Count) {
  match ending {
    [] => @empty_count += count
    [letter, ..] => @by_letter[letter].add(packing, ending[1..], count)
  }
}

// Some of a listing. Only a long ending or a large count comes singly.
pub type Run = packed([u64]) | single([u8], Count)

pub fn Run.each(self, packing: Packing, visit: fn([u8], Count)) {
  match self {
    :packed(entries) => for entry in entries { visit(packing.unpack(entry), count_of(entry)) }
    :single(ending, count) => visit(ending, count)
  }
}

// Visits the endings that begin with `prefix`, in order. The leaf itself is never kept sorted.
pub inline fn Leaf.each_in_order(self, packing: Packing, prefix: [u8], visit: fn(Run)) {
  var entries = @short.entries(), done = 0
  packing.retain_prefix(edit entries, prefix)
  numbers.sort_u64s(edit entries)

  if @long is some(long) {
    for ending in long.sorted_endings(prefix) {
      start = packing.pack(ending.letters[..packing.capacity])
      earlier = entries[done..].partition_point(entry => key_of(entry) <= start)
      @each_run(packing, entries[done..done + earlier], visit)
      done += earlier
      visit(:single(ending.letters, ending.count))
    }
  }

  @each_run(packing, entries[done..], visit)
}

inline fn Leaf.each_run(self, packing: Packing, entries: [u64], visit: fn(Run)) {
  var rest = entries
  while @short.has_large_counts() and rest.find_where(e => count_of(e) == large_count) is some(at) {
    if at > 0 { visit(:packed(rest[..at])) }
    visit(:single(packing.unpack(rest[at]), @short.count(rest[at])))
    rest = rest[at + 1..]
  }

  if not rest.is_empty() { visit(:packed(rest)) }
}

// `forms` counts each word as often as it was added.
pub data Totals { words: Int = 0, forms: Int = 0 }

pub fn Totals.add(edit self, more: Totals) {
  @words += more.words
  @forms += more.forms
}

// Counts the endings that begin with `prefix`.
pub fn Leaf.totals(self, packing: Packing, prefix: [u8]) -> Totals {
  var totals = if prefix.is_empty() {
    Totals { words: @short.size, forms: @short.sum_of_counts() }
  } else {
    var entries = @short.entries()
    packing.retain_prefix(edit entries, prefix)
    Totals { words: entries.size, forms: entries.sum(entry => @short.count(entry)) }
  }

  if @long is some(long) {
    for ending in long.endings() {
      if ending.letters.starts_with(prefix) { totals.add(Totals { words: 1, forms: ending.count }) }
    }
  }

  totals
}
