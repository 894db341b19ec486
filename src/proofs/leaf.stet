// The lemmas that tie a leaf's keys to its endings.
part of leaf

proof fn has_own_key(packing: Packing, ending: [u8]) {
  require packing.fits(ending)

  spec key = packing.key_for(ending)
  claim key_of(key) == key, packing.is_entry(key)
  claim every other: List<u8> {
    if packing.fits(other) and packing.key_for(other) == key { other == ending }
  } by {
    if packing.fits(other) { reads_back(packing, other, key) }
  }

  reads_back(packing, ending, key)
}

proof fn has_own_ending(packing: Packing, entry: u64) {
  require packing.is_entry(entry)
  claim every ending: List<u8> {
    (ending == packing.ending_of(entry))
      == (packing.fits(ending) and packing.key_for(ending) == key_of(entry))
  } by {
    if packing.fits(ending) { reads_back(packing, ending, entry) }
  }
}

proof fn have_endings(packing: Packing, entries: [u64]) {
  require packing.are_ready(entries)
  claim every key: u64 { counted(entries, key) == 0 or packing.is_entry(key) } by {
    if entries.first_where(entry => key_of(entry) == key) is some(entry) {
      ignores_count(packing, entry)
    }
  }
}

proof fn are_entries(leaf: Leaf, packing: Packing, entries: [u64]) {
  require leaf.suits(packing), every entry in entries { leaf.short.has_entry(entry) }
  claim every entry in entries { packing.is_entry(entry) } by { ignores_count(packing, entry) }
}

// Adds up the real counts of the entries that have this key and the mark of a large count.
spec fn Leaf.large_total(self, entries: [u64], key: u64) -> Int {
  entries.sum(entry => if key_of(entry) == key and count_of(entry) == large_count {
    @short.count_for(key)
  } else {
    0
  })
}

// A key has at most one entry, so its count is in just one of the two sums.
proof fn is_large_or_small(leaf: Leaf, entries: [u64], key: u64) {
  require every entry in entries { leaf.short.has_entry(entry) }
  require counted(entries, key) == min(leaf.short.count_for(key), large_count)

  spec small = entries.filter(entry => count_of(entry) < large_count)
  claim leaf.large_total(entries, key) + counted(small, key) == leaf.short.count_for(key)

  if entries.find_where(entry => key_of(entry) == key) is some(at) {
    prove counted(entries[at + 1..], key) == 0
    prove every entry in entries[at + 1..] { key_of(entry) != key }
    prove leaf.large_total(entries[..at], key) == 0, leaf.large_total(entries[at + 1..], key) == 0
  }
}

spec fn Leaf.short_line(self, packing: Packing, entry: u64) -> Line {
  Line { word: packing.ending_of(entry), count: @short.count_for(key_of(entry)) }
}

spec fn Leaf.short_lines(self, packing: Packing, entries: [u64]) -> [Line] {
  entries.map(entry => @short_line(packing, entry))
}

proof fn entries_tally(leaf: Leaf, packing: Packing, entries: [u64], ending: [u8]) {
  require every entry in entries { leaf.short.has_entry(entry) and packing.is_entry(entry) }

  spec key = packing.key_for(ending)

  require counted(entries, key) == min(leaf.short.count_for(key), large_count)

  spec lines = leaf.short_lines(packing, entries)
  claim total(lines, ending) == if packing.fits(ending) { leaf.short.count_for(key) } else { 0 }

  if packing.fits(ending) {
    prove every entry in entries {
      (packing.ending_of(entry) == ending) == (key_of(entry) == key)
    } by {
      reads_back(packing, ending, entry)
    }

    if entries.find_where(entry => key_of(entry) == key) is some(at) {
      prove counted(entries[at + 1..], key) == 0
      prove every entry in entries[at + 1..] { key_of(entry) != key }
      prove total(lines[..at], ending) == 0, total(lines[at + 1..], ending) == 0
    }
  }
}

proof fn sorts_entries(
  leaf: Leaf,
  packing: Packing,
  all: [u64],
  prefix: [u8],
  chosen: [u64],
  sorted: [u64],
) {
  require every entry in all { leaf.short.has_entry(entry) and packing.is_entry(entry) }
  require every key: u64 {
    counted(all, key) == min(leaf.short.count_for(key), large_count)
  }

  require chosen == all.filter(entry => packing.ending_of(entry).starts_with(prefix))
  require is_permutation(sorted, chosen), sorted.sorted((a, b) => a < b)

  spec lines = leaf.short_lines(packing, sorted)
  claim every entry in sorted { leaf.short.has_entry(entry) and packing.is_entry(entry) }
  claim is_in_order(lines)
  claim every ending: List<u8> {
    total(lines, ending)
      == if packing.fits(ending) and ending.starts_with(prefix) {
        leaf.count_for(packing, ending)
      } else {
        0
      }
  } by {
    entries_tally(leaf, packing, all, ending)
  }

  every_line = leaf.short_lines(packing, all)
  prove every entry in all {
    leaf.short_line(packing, entry).count == total(every_line, packing.ending_of(entry))
  } by {
    entries_tally(leaf, packing, all, packing.ending_of(entry))
  }

  prove every entry in sorted { leaf.short.has_entry(entry) and packing.is_entry(entry) }
  prove leaf.short_lines(packing, chosen) == tally.starting_with(every_line, prefix)
  prove every j in 0..sorted.size {
    every i in 0..j { lines[i].word <= lines[j].word }
  } by {
    keys_are_in_order(packing, lines[j].word, lines[i].word)
    prove key_of(sorted[i]) <= key_of(sorted[j])
  }

  tally.sorts_chosen(every_line, prefix, lines)
}

proof fn is_before_longer(short: [u8], long: [u8], size: Int) {
  require short.size <= size < long.size
  decreases short.size
  claim (short < long) == (short <= long[..size])

  if short.size > 0 and short[0] == long[0] { is_before_longer(short[1..], long[1..], size - 1) }
}

// `merged` has the first `done` short lines and `at` long ones, in order and before all the rest.
spec fn is_merged(merged: [Line], short: [Line], done: Int, long: [Line], at: Int) -> Bool {
  0 <= done <= short.size
    and 0 <= at <= long.size
    and is_in_order(merged)
    and all_before(merged, short[done..])
    and all_before(merged, long[at..])
    and every word: List<u8> {
      total(merged, word) == total(short[..done], word) + total(long[..at], word)
    }
}

proof fn merges(merged: [Line], short: [Line], done: Int, end: Int, long: [Line], at: Int) {
  require is_in_order(short), is_in_order(long), is_merged(merged, short, done, long, at)
  require done <= end <= short.size, at < long.size
  require every i in done..short.size {
    (short[i].word < long[at].word) == (i < end) and short[i].word != long[at].word
  }

  claim is_merged(merged + short[done..end] + [long[at]], short, end, long, at + 1)
}
