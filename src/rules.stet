// The steps from a form to its word, each as a rule that reads one symbol at a time. A rule holds
// symbols back only while it can't tell what becomes of them.
import ./alphabet { Alphabet }
import ./grammar { Change, seam, word_end }

// `finish` drops the marks, and cuts the word afresh into the letters that its spelling is read as.
pub type Rule = change(Change) | finish(Alphabet)

// All that a rule remembers. `matched` has how far each unfinished match has got in a change's
// pattern, in rising order. After `word_end`, both are empty.
pub data State { held: List<u8> = [], matched: List<Int> = [] }

// Reads a symbol, and appends to `out` those that are now certain.
pub fn Rule.step(self, edit state: State, symbol: u8, edit out: List<u8>) {
  match self {
    :change(change) => step_change(change, edit state, symbol, edit out)
    :finish(alphabet) => step_finish(alphabet, edit state.held, symbol, edit out)
  }
}

fn step_change(change: Change, edit state: State, symbol: u8, edit out: List<u8>) {
  state.held.push(symbol)
  state.matched.insert(0, 0)
  state.matched.retain(size => change.pattern[size].has(symbol))
  for edit size in state.matched { size += 1 }

  whole = change.pattern.size
  if state.matched.last() == whole {
    state.matched.pop()
    target = state.held.size - (whole - change.target_at)
    out.extend(state.held[..target])
    out.extend(change.replacement)
    state.held.remove_range(0, target + change.target_size)

    // A later match is dropped if its target overlaps this one.
    state.matched.retain(size => size <= whole - change.target_size)
  }

  in_doubt = max((state.matched.last() else 0) - change.target_at, 0)
  certain = state.held.size - in_doubt
  out.extend(state.held[..certain])
  state.held.remove_range(0, certain)
}

// Where no letter's spelling can lie across a place, the text on each side is read by itself.
fn step_finish(alphabet: Alphabet, edit held: List<u8>, symbol: u8, edit out: List<u8>) {
  if symbol == word_end { return release(alphabet, edit held, edit out) }
  if symbol >= seam { return }

  if not alphabet.may_span(held, symbol) { release(alphabet, edit held, edit out) }
  held.push(symbol)
  if not alphabet.may_span(held, none) { release(alphabet, edit held, edit out) }
}

fn release(alphabet: Alphabet, edit held: List<u8>, edit out: List<u8>) {
  alphabet.merge_letters(edit held)
  out.extend(held)
  held.clear()
}
