// Makes a grammar's spelling changes, in the order that they were written.
//
// Most changes don't apply to most forms. So the patterns are laid side by side in the bits of a
// u64, and one pass over a form finds which of them match (the Shift-And method). Only a change
// that matches costs anything more.
import ./grammar { Change, seam, word_end, word_start }

// A pattern gets a bit for each of its last few places. Any before those are tested one by one.
const max_bits_each = 8

// As many changes as fit in 64 bits.
type Bank {
  accepting: [u64; 256] = [0; 256],  // For each symbol, the places that accept it.
  first_places: u64 = 0,
  last_places: u64 = 0,
  changes: List<Change> = [],
}

pub type Changes { banks: List<Bank> }

pub fn Changes.new(changes: [Change]) -> Changes {
  var banks = List<Bank>()
  for change in changes {
    watched = change.pattern.last_items(max_bits_each)
    has_room = banks.last() is some(last) and last.last_places.leading_zeros() >= watched.size
    if not has_room { banks.push(Bank {}) }

    edit bank = banks[banks.size - 1]
    first = bank.last_places.bit_width()
    for place, class in watched {
      for symbol in class { bank.accepting[symbol] |= u64(1) << (first + place) }
    }

    bank.first_places |= u64(1) << first
    bank.last_places |= u64(1) << (first + watched.size - 1)
    bank.changes.push(change)
  }

  Changes { banks }
}

// Sets `word` to the form's letters after every change. `spare` is only scratch space.
pub fn Changes.apply(self, form: [u8], edit word: List<u8>, edit spare: List<u8>) {
  @apply_in_steps(form, edit word, edit spare, (_, _) => {})
}

// Does the same, and visits each change that matches, with the symbols that it leaves.
pub inline fn Changes.apply_in_steps(
  self,
  form: [u8],
  edit word: List<u8>,
  edit spare: List<u8>,
  visit: fn(Change, [u8]),
) {
  word.clear()
  word.push(word_start)
  word.extend(form)
  word.push(word_end)

  for bank in @banks {
    var waiting = bank.last_places
    while waiting != 0 {
      matching = bank.places_reached(word) & waiting
      if matching == 0 { break }
      bit = matching.trailing_zeros()
      bank.rewrite(bit, word, edit spare)
      swap(edit word, edit spare)
      visit(bank.change_at(bit), word)
      waiting &= ~u64(1) <<% bit
    }
  }

  remove_marks(edit word)
}

// A place's bit is set in `state` if its pattern matches up to there, ending at the last symbol.
inline fn Bank.next_state(self, state: u64, symbol: u8) -> u64 {
  ((state <<% 1) | @first_places) & @accepting[symbol]
}

inline fn Bank.places_reached(self, word: [u8]) -> u64 {
  var state: u64 = 0, reached: u64 = 0
  for symbol in word {
    state = @next_state(state, symbol)
    reached |= state
  }

  reached
}

inline fn Bank.change_at(self, last_bit: Int) -> read Change {
  @changes[(@last_places & ((u64(1) << last_bit) - 1)).count_ones()]
}

// Sets `out` to the word after the change whose last place is `bit`. Of two targets that overlap,
// the left one is replaced.
fn Bank.rewrite(self, bit: Int, word: [u8], edit out: List<u8>) {
  last_place = u64(1) << bit
  change = @change_at(bit)
  unwatched = change.pattern[..max(change.pattern.size - max_bits_each, 0)]

  out.clear()
  var state: u64 = 0, done = 0
  for at, symbol in word {
    state = @next_state(state, symbol)
    if state & last_place == 0 { continue }

    start = at + 1 - change.pattern.size
    target = start + change.target_at
    if start < 0 or target < done or not begins_with(word[start..], unwatched) { continue }
    out.extend(word[done..target])
    out.extend(change.replacement)
    done = target + change.target_size
  }

  out.extend(word[done..])
}

inline fn begins_with(word: [u8], pattern: [grammar.Class]) -> Bool {
  for place, class in pattern {
    if not class.has(word[place]) { return false }
  }

  true
}

// Every symbol is stored and only a letter is kept, since a branch on that can't be predicted.
inline fn remove_marks(edit word: List<u8>) {
  var kept = 0
  for at in 0..word.size {
    symbol = word[at]
    word[kept] = symbol
    kept += Int(symbol < seam)
  }

  word.truncate(kept)
}
