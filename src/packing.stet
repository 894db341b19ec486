// Packs a short ending and a small count into one u64, an entry.
//
// The letters fill it from the top, each as its number plus one, and the count is its low byte. So
// entries sort as their endings do, with a shorter ending before any that it begins. An entry
// without its count is a key.
part proofs/packing

const key_bits = 56

pub const count_mask: u64 = 0xff

// A count below this fits in an entry. The value itself marks one that's kept elsewhere.
pub const large_count = 0xff

type LetterBits = Int where 1 <= it <= 9

pub type Packing {
  pub readonly letter_count: Size,
  pub readonly letter_bits: LetterBits,
  pub readonly capacity: Size,  // the most letters that an entry can hold
}
  claim 1 <= @letter_count <= 256, @letter_count < 1 << @letter_bits
  claim 1 <= @capacity <= key_bits, @capacity * @letter_bits <= key_bits

pub spec fn Packing.is_word(self, word: [u8]) -> Bool {
  every letter in word { letter < @letter_count }
}

pub inline fn Packing.can_spell(self, word: [u8]) -> Bool {
  claim result == @is_word(word)

  word.all(letter => letter < @letter_count)
}

pub spec fn Packing.fits(self, ending: [u8]) -> Bool {
  ending.size <= @capacity and @is_word(ending)
}

// What `pack` returns.
pub spec fn Packing.key_for(self, ending: [u8]) -> u64 {
  opaque

  decreases ending.size

  if ending.is_empty() { return 0 }
  ((u64(ending[0]) + 1) <<% (64 - @letter_bits)) | (@key_for(ending[1..]) >> @letter_bits)
}

// What `unpack` returns.
pub spec fn Packing.ending_of(self, entry: u64) -> [u8] {
  opaque

  @letters_in(key_of(entry), @capacity)
}

spec fn Packing.letters_in(self, key: u64, most: Int) -> [u8] {
  decreases max(most, 0)

  if most <= 0 or @first_code(key) == 0 { return [] }
  [u8.wrap(@first_code(key) - 1)] + @letters_in(key <<% @letter_bits, most - 1)
}

// Whether some ending packs to this entry's key.
pub spec fn Packing.is_entry(self, entry: u64) -> Bool {
  @fits(@ending_of(entry)) and @key_for(@ending_of(entry)) == key_of(entry)
}

// An entry gives back the ending and the count that were packed in it.
pub proof fn unpacks_what_was_packed(packing: Packing, ending: [u8], count: u8) {
  require packing.fits(ending)
  claim if packing.pack(ending) returns key and packing.unpack(key | u64(count)) returns back {
    back == ending and count_of(key | u64(count)) == count
  }

  reads_back(packing, ending, packing.key_for(ending) | u64(count))
}

// Entries sort as their endings do, whatever their counts.
pub proof fn sorts_as_endings_do(packing: Packing, a: [u8], b: [u8], a_count: u8, b_count: u8) {
  require packing.fits(a), packing.fits(b), a != b
  claim if packing.pack(a) returns a_key and packing.pack(b) returns b_key {
    ((a_key | u64(a_count)) < (b_key | u64(b_count))) == (a < b)
  }

  keys_are_in_order(packing, a, b)
  leaves_room(packing, a)
  leaves_room(packing, b)
}

pub fn Packing.new(letter_count: Size) -> Packing {
  require 1 <= letter_count <= 256
  claim result.letter_count == letter_count

  letter_bits = letter_count.bit_width()
  Packing { letter_count, letter_bits, capacity: key_bits / letter_bits }
}

pub inline fn key_of(entry: u64) -> u64 { entry & ~count_mask }
pub inline fn count_of(entry: u64) -> Int { Int(entry & count_mask) }

// Adds up the counts of the entries that have this key.
pub spec fn counted(entries: [u64], key: u64) -> Int {
  claim result >= 0

  entries.sum(entry => if key_of(entry) == key { count_of(entry) } else { 0 })
}

// Whether each entry has its own count, and not the mark of a large one.
pub spec fn are_small(entries: [u64]) -> Bool {
  every entry in entries { 1 <= count_of(entry) < large_count }
}

// Whether these can be added to a trie as they are.
pub spec fn Packing.are_ready(self, entries: [u64]) -> Bool {
  are_small(entries) and every entry in entries { @is_entry(entry) }
}

// Adds up the counts of the entries that have this ending.
pub spec fn Packing.tallied(self, entries: [u64], ending: [u8]) -> Int {
  if @fits(ending) { counted(entries, @key_for(ending)) } else { 0 }
}

pub inline fn Packing.pack(self, ending: [u8]) -> u64 {
  require ending.size <= @capacity
  claim if @is_word(ending) { result == @key_for(ending) }

  var key: u64 = 0
  for at, letter in ending {
    proof if @is_word(ending) { adds_letter(self, ending, at) }
    key |= (u64(letter) + 1) << (64 - (at + 1) * @letter_bits)
  }

  key
}

pub fn Packing.unpack(self, entry: u64) -> List<u8> {
  claim if @is_entry(entry) { result == @ending_of(entry) }

  var ending = List<u8>(), rest = entry
  while @first_letter(rest) is some(letter) {
    invariant if @is_entry(entry) {
      @is_entry(rest) and ending + @ending_of(rest) == @ending_of(entry)
    }

    proof takes_apart(self, rest)
    ending.push(u8(letter))
    rest = @without_first(rest)
  }

  proof takes_apart(self, rest)

  ending
}

pub inline fn Packing.first_letter(self, entry: u64) -> Size? { Size.of(@first_code(entry) - 1) }

// This is 0 if the ending has no letters.
inline fn Packing.first_code(self, entry: u64) -> Int { Int(entry >> (64 - @letter_bits)) }

pub inline fn Packing.without_first(self, entry: u64) -> u64 {
  (key_of(entry) <<% @letter_bits) | (entry & count_mask)
}

// Returns the highest number whose first `size` letters are the key's, and whose next is below
// `limit`.
pub inline fn Packing.bound(self, key: u64, size: Int, limit: Int) -> u64 {
  require 0 <= size < @capacity, 0 <= limit <= @letter_count

  later_bits = 64 - (size + 1) * @letter_bits
  start = key & ~(u64.max_value() >> (size * @letter_bits))
  start | (u64(limit) << later_bits) | ((u64(1) << later_bits) - 1)
}

// Keeps the entries whose endings begin with `prefix`.
pub fn Packing.retain_prefix(self, edit entries: List<u64>, prefix: [u8]) {
  spec are_valid = @is_word(prefix) and every entry in old entries { @is_entry(entry) }
  claim if are_valid {
    entries == (old entries).filter(entry => @ending_of(entry).starts_with(prefix))
  }

  if prefix.is_empty() { return }
  if prefix.size > @capacity { return entries.clear() }

  unused_bits = 64 - prefix.size * @letter_bits
  wanted = @pack(prefix) >> unused_bits
  proof if are_valid {
    prove every entry in entries {
      (entry >> unused_bits == wanted) == @ending_of(entry).starts_with(prefix)
    } by {
      begins_alike(self, entry, prefix)
    }
  }

  entries.retain(entry => entry >> unused_bits == wanted)
}

// Entries that were sorted by their first letter, and have lost it. Those that had no letters end
// at `ends[0]`, and those that began with letter n end at `ends[n + 1]`.
pub type Groups { entries: List<u64>, ends: List<Int> }

// What `after` returns for letter `code - 1`.
pub spec fn Groups.with_code(self, code: Int) -> [u64] {
  opaque

  from = if code == 0 { 0 } else { @ends.get(code - 1) else 0 }
  @entries.slice(from, @ends.get(code) else 0) else []
}

// The entries that have this first code, in the order that they came, and without it.
pub spec fn Packing.group_of(self, entries: [u64], code: Int) -> [u64] {
  entries.filter(entry => @first_code(entry) == code).map(entry => @without_first(entry))
}

pub fn Packing.group(self, entries: [u64]) -> Groups {
  claim every code in 0..@letter_count + 1 { result.with_code(code) == @group_of(entries, code) }

  var next = List.filled(@letter_count + 1, 0), total = 0
  for at, entry in entries {
    invariant every code in 0..next.size { next[code] == @group_of(entries[..at], code).size }

    next[@first_code(entry)] += 1
  }

  for code, edit place in next {
    invariant total == @group_start(entries, code)
    invariant every i in 0..next.size {
      next[i] == if i < code { @group_start(entries, i) } else { @group_of(entries, i).size }
    }

    (place, total) = (total, total + place)
  }

  var grouped = List.filled(entries.size, u64(0))
  proof groups_lie_apart(self, entries)
  for at, entry in entries {
    // Each group fills its own stretch from the front.
    invariant grouped.size == entries.size, @are_grouped(entries, at, grouped, next)

    proof if @first_code(entry) < next.size and 0 <= next[@first_code(entry)] < grouped.size {
      places(self, entries, at, grouped, next)
    }

    edit place = next[@first_code(entry)]
    grouped[place] = @without_first(entry)
    place += 1
  }

  groups = Groups { entries: grouped, ends: next }
  prove every code in 0..@letter_count + 1 {
    groups.with_code(code) == @group_of(entries, code)
  } by {
    unfold groups.with_code(code)
    prove code == 0 or groups.ends[code - 1] == @group_start(entries, code)
  }

  groups
}

pub fn Groups.count_without_letters(self) -> Int {
  claim result == @with_code(0).sum(entry => count_of(entry))

  @entries[..@ends[0]].sum(entry => count_of(entry))
}

pub fn Groups.after(self, letter: Int) -> [u64] {
  claim result == @with_code(letter + 1)

  @entries[@ends[letter]..@ends[letter + 1]]
}
