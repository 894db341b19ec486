// Writes the lines of a listing: a word's spelling, a tab and its count.
//
// A packed ending is spelled a few letters at a time, from a table of snippets. A snippet is up to
// seven bytes of text in a u64, below its size. All eight bytes are stored, and what comes next
// overwrites those that don't belong, so no branch depends on a word's length.
import ./alphabet { Alphabet }
import ./leaf { Run }
import ./packing { Packing, count_of, key_of }

const max_snippet_size = 7
const max_group_bits = 16
const table_size = 1 << max_group_bits

type GroupBits = Int where 1 <= it <= max_group_bits

// This much of a stem's spelling is copied as one block.
const block_size = 32

// From that block on, a line and what's stored past its end are within this many bytes. An entry
// has at most 56 letters.
const window_size = block_size + 56 * max_snippet_size + 8

const count_snippets = List.filled_by(256, count => snippet_of("\t{count}\n"))

pub type Speller {
  alphabet: Alphabet,
  packing: Packing,
  group_size: Size,  // The letters in a snippet, which is 0 if some letter is too long for one.
  group_bits: GroupBits,
  snippets: List<u64>,  // The spelling of each group of letters, by its bits in an entry.
}

pub fn Speller.new(alphabet: Alphabet) -> Speller {
  packing = Packing.new(alphabet.size())
  longest = alphabet.spellings.map(spelling => spelling.size).max() else panic("there are letters")
  group_size = min(max_group_bits / packing.letter_bits, max_snippet_size / longest)

  var snippets: List<u64> = [snippet_of([])]
  for _ in 0..group_size {
    var longer = List.filled(snippets.size << packing.letter_bits, u64(0))
    for letter, spelling in alphabet.spellings {
      first = snippet_of(spelling)
      for rest, snippet in snippets {
        longer[(letter + 1) * snippets.size + rest] = joined(first, snippet)
      }
    }

    snippets = longer
  }

  var table = List.filled(table_size, u64(0))
  table[..snippets.size].copy_from(snippets)
  group_bits = max(group_size, 1) * packing.letter_bits
  Speller { alphabet, packing, group_size, group_bits, snippets: table }
}

fn snippet_of(text: [u8]) -> u64 { text.load_le64_padded() | (u64(text.size) << 61) }

inline fn size_of(snippet: u64) -> Int { Int(snippet >> 61) }

fn joined(first: u64, second: u64) -> u64 {
  size = u64(size_of(second)) << 61
  first + size + ((second - size) << (8 * size_of(first)))
}

// Text that's being written. The bytes past `size` are room for more. `forms` adds up the counts on
// its lines, which may be the answers to many prefixes.
pub type Page { bytes: List<u8>, size: Size = 0, pub readonly forms: i128 = 0 }

pub fn Page.new() -> Page { Page { bytes: [] } }

pub fn Page.add(edit self, text: [u8]) {
  @bytes.grow_to(@size + text.size, 0)
  @bytes[@size..@size + text.size].copy_from(text)
  @size += text.size
}

pub fn Page.clear(edit self) { (@size, @forms) = (0, 0) }

pub fn Page.text(self) -> [u8] { @bytes[..@size] }

// Adds a line for each of the run's endings. `stem` is the spelling of what comes before them.
pub fn Speller.add_lines(self, stem: [u8], run: Run, edit page: Page) {
  if run is :packed(entries) and @group_size > 0 { return @add_packed(stem, entries, edit page) }

  page.bytes.truncate(page.size)
  run.each(@packing, (ending, count) => {
    page.bytes.extend(stem)
    @alphabet.spell(ending, edit page.bytes)
    page.bytes.push('\t')
    page.bytes.extend_number(count, 10)
    page.bytes.push('\n')
    page.forms += count
  })

  page.size = page.bytes.size
}

simd fn Speller.add_packed(self, stem: [u8], entries: [u64], edit page: Page) {
  var all_keys: u64 = 0, forms = 0
  for entry in entries {
    all_keys |= key_of(entry)
    forms += count_of(entry)
  }

  page.forms += forms
  group_count = (64 - all_keys.trailing_zeros()).ceil_div(@group_bits)

  longest_line = stem.size + (group_count + 1) * max_snippet_size
  page.bytes.grow_to(page.size + entries.size * longest_line + window_size, 0)

  // The usual counts each get a loop that's unrolled, and has no guards inside a line.
  edit text = page.bytes[page.size..]
  page.size += match group_count {
    0..=2 => @write_lines(stem, entries, 2, edit text)
    3 => @write_lines(stem, entries, 3, edit text)
    4 => @write_lines(stem, entries, 4, edit text)
    5 => @write_lines(stem, entries, 5, edit text)
    else => @write_lines(stem, entries, group_count, edit text)
  }
}

// Returns the size of the lines.
inline fn Speller.write_lines(
  self,
  stem: [u8],
  entries: [u64],
  group_count: Int,
  edit text: [u8],
) -> Int {
  in_block = min(stem.size, block_size)
  before_block = stem[..stem.size - in_block]
  var block = [u8(0); block_size]
  block[..in_block].copy_from(stem[before_block.size..])

  (snippets, group_bits) = (@snippets[..table_size], @group_bits)
  var at = 0
  for entry in entries {
    if not before_block.is_empty() {
      text[at..at + before_block.size].copy_from(before_block)
      at += before_block.size
    }

    text.prefetch(at + 1024)
    edit line = text[at..at + window_size]
    line[..block_size].copy_from(block)
    var size: Int = in_block, rest = key_of(entry)
    for _ in 0..group_count {
      put(edit line, edit size, snippets[Int(u16.wrap(rest >> (64 - group_bits)))])
      rest = rest <<% group_bits
    }

    put(edit line, edit size, count_snippets[count_of(entry)])
    at += size
  }

  at
}

inline fn put(edit line: [u8], edit size: Int, snippet: u64) {
  line.store_le64(size, snippet)
  size += size_of(snippet)
}
