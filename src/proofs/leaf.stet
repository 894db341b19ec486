// The lemmas that tie a leaf's keys to its endings.
part of leaf

proof fn has_own_key(packing: Packing, ending: [u8]) {
  require packing.fits(ending)

  spec key = packing.key_for(ending)
  claim key_of(key) == key, packing.is_entry(key)
  claim every other: List<u8> {
    if packing.fits(other) and packing.key_for(other) == key { other == ending }
  } by {
    reads_back(packing, ending, key)
    if packing.fits(other) { reads_back(packing, other, key) }
  }

  reads_back(packing, ending, key)
}

proof fn has_own_ending(packing: Packing, entry: u64) {
  require packing.is_entry(entry)
  claim every ending: List<u8> {
    (ending == packing.ending_of(entry))
      == (packing.fits(ending) and packing.key_for(ending) == key_of(entry))
  } by {
    if packing.fits(ending) { reads_back(packing, ending, entry) }
  }
}

proof fn have_endings(packing: Packing, entries: [u64]) {
  require packing.are_ready(entries)
  claim every key: u64 { counted(entries, key) == 0 or packing.is_entry(key) } by {
    if entries.first_where(entry => key_of(entry) == key) is some(entry) {
      ignores_count(packing, entry)
    }
  }
}

proof fn are_entries(leaf: Leaf, packing: Packing, entries: [u64]) {
  require leaf.suits(packing), every entry in entries { leaf.short.has_entry(entry) }
  claim every entry in entries { packing.is_entry(entry) } by { ignores_count(packing, entry) }
}

// Adds up the real counts of the entries that have this key and the mark of a large count.
spec fn Leaf.large_total(self, entries: [u64], key: u64) -> Int {
  entries.sum(entry => if key_of(entry) == key and count_of(entry) == large_count {
    @short.count_for(key)
  } else {
    0
  })
}

// A key has at most one entry, so its count is in just one of the two sums.
proof fn is_large_or_small(leaf: Leaf, entries: [u64], key: u64) {
  require every entry in entries { leaf.short.has_entry(entry) }
  require counted(entries, key) == min(leaf.short.count_for(key), large_count)

  spec small = entries.filter(entry => count_of(entry) < large_count)
  claim leaf.large_total(entries, key) + counted(small, key) == leaf.short.count_for(key)

  if entries.find_where(entry => key_of(entry) == key) is some(at) {
    prove entries == entries[..at] + [entries[at]] + entries[at + 1..]
    prove counted(entries[at + 1..], key) == 0
    prove every entry in entries[at + 1..] { key_of(entry) != key }
    prove leaf.large_total(entries[..at], key) == 0, leaf.large_total(entries[at + 1..], key) == 0
  }
}
