// Packs a short ending and a small count into one u64, an entry.
//
// The letters fill it from the top, each as its number plus one, and the count is its low byte. So
// entries sort as their endings do, with a shorter ending before any that it begins. An entry
// without its count is a key.

const key_bits = 56

pub const count_mask: u64 = 0xff

// A count below this fits in an entry. The value itself marks one that's kept elsewhere.
pub const large_count = 0xff

type LetterBits = Int where 1 <= it <= 9

pub type Packing {
  pub readonly letter_count: Size,
  pub readonly letter_bits: LetterBits,
  pub readonly capacity: Size,  // the most letters that an entry can hold
}

pub fn Packing.new(letter_count: Size) -> Packing {
  require 1 <= letter_count <= 256

  letter_bits = letter_count.bit_width()
  Packing { letter_count, letter_bits, capacity: key_bits / letter_bits }
}

pub inline fn key_of(entry: u64) -> u64 { entry & ~count_mask }
pub inline fn count_of(entry: u64) -> Int { Int(entry & count_mask) }

pub inline fn Packing.pack(self, ending: [u8]) -> u64 {
  require ending.size <= @capacity

  var key: u64 = 0
  for at, letter in ending { key |= (u64(letter) + 1) << (64 - (at + 1) * @letter_bits) }
  key
}

pub fn Packing.unpack(self, entry: u64) -> List<u8> {
  var ending = List<u8>(), rest = entry
  while @first_letter(rest) is some(letter) {
    ending.push(u8(letter))
    rest = @without_first(rest)
  }

  ending
}

pub inline fn Packing.first_letter(self, entry: u64) -> Size? { Size.of(@first_code(entry) - 1) }

// This is 0 if the ending has no letters.
inline fn Packing.first_code(self, entry: u64) -> Int { Int(entry >> (64 - @letter_bits)) }

pub inline fn Packing.without_first(self, entry: u64) -> u64 {
  (key_of(entry) <<% @letter_bits) | (entry & count_mask)
}

// Returns the highest number whose first `size` letters are the key's, and whose next is below
// `limit`.
pub inline fn Packing.bound(self, key: u64, size: Int, limit: Int) -> u64 {
  require 0 <= size < @capacity, 0 <= limit <= @letter_count

  later_bits = 64 - (size + 1) * @letter_bits
  start = key & ~(u64.max_value() >> (size * @letter_bits))
  start | (u64(limit) << later_bits) | ((u64(1) << later_bits) - 1)
}

// Keeps the entries whose endings begin with `prefix`.
pub fn Packing.retain_prefix(self, edit entries: List<u64>, prefix: [u8]) {
  if prefix.is_empty() { return }
  if prefix.size > @capacity { return entries.clear() }

  unused_bits = 64 - prefix.size * @letter_bits
  wanted = @pack(prefix) >> unused_bits
  entries.retain(entry => entry >> unused_bits == wanted)
}

// Entries that were sorted by their first letter, and have lost it. Those that had no letters end
// at `ends[0]`, and those that began with letter n end at `ends[n + 1]`.
pub type Groups { entries: List<u64>, ends: List<Int> }

pub fn Packing.group(self, entries: [u64]) -> Groups {
  var next = List.filled(@letter_count + 1, 0), total = 0
  for entry in entries { next[@first_code(entry)] += 1 }
  for edit place in next { (place, total) = (total, total + place) }

  var grouped = List.filled(entries.size, u64(0))
  for entry in entries {
    edit place = next[@first_code(entry)]
    grouped[place] = @without_first(entry)
    place += 1
  }

  Groups { entries: grouped, ends: next }
}

pub fn Groups.count_without_letters(self) -> Int { @entries[..@ends[0]].sum(count_of) }
pub fn Groups.after(self, letter: Int) -> [u64] { @entries[@ends[letter]..@ends[letter + 1]] }
