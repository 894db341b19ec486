// Sorts word endings letter by letter, with a shorter one before any that it begins.
//
// Comparing endings where they lie would chase two pointers for each comparison. So the next few
// letters of each are packed into a number, the numbers are sorted, and only the endings that tie
// are read again.
part proofs/endings

import ./tally { Line }

const key_letters = 7

pub type Count = Int where it >= 1

// Only the sort uses `key`.
pub data Ending { letters: [u8], count: Count, key: Int = 0 }

pub spec fn Ending.line(self) -> Line { Line { word: @letters, count: @count } }
pub spec fn lines_of(endings: [Ending]) -> [Line] { endings.map(ending => ending.line()) }

// A run of endings that agree in their first `depth` letters, and are still to be sorted.
type Tie { from: Int, to: Int, depth: Int }

// The endings have to be different from each other.
pub fn sort(edit endings: [Ending]) {
  claim is_permutation(lines_of(endings), lines_of(old endings))
  claim every j in 0..endings.size {
    every i in 0..j { endings[i].letters <= endings[j].letters }
  }

  var ties: List<Tie> = [Tie { from: 0, to: endings.size, depth: 0 }]
  loop {
    invariant is_permutation(lines_of(endings), lines_of(old endings))
    invariant are_ties(lines_of(endings), ties), is_sorted_but_for(lines_of(endings), ties)

    tie = ties.pop() else break
    spec (before, earlier) = (lines_of(endings), ties)
    sort_by_keys(edit endings[tie.from..tie.to], tie.depth)
    spec lines = lines_of(endings)
    prove lines[tie.from..tie.to] == lines_of(endings[tie.from..tie.to])
    prove before[..tie.from] == lines[..tie.from], before[tie.to..] == lines[tie.to..]
    proof reorders_last(before, lines, earlier, tie)
    add_ties(endings, tie, edit ties)
  }
}

inline fn sort_by_keys(edit run: [Ending], depth: Int) {
  claim is_permutation(lines_of(run), lines_of(old run))
  claim every ending in run { ending.has_key(depth) }
  claim run.sorted((a, b) => a.key < b.key)

  for edit ending in run { ending.key = key_of(ending.letters[depth..]) }
  run.sort_by_int(ending => ending.key)
}

// Adds a tie for each run of the same key, in a tie that has just been sorted by its keys.
inline fn add_ties(endings: [Ending], tie: Tie, edit ties: List<Tie>) {
  spec lines = lines_of(endings)
  proved require are_ties(lines, ties + [tie]), is_sorted_but_for(lines, ties + [tie])
  proved require every ending in endings[tie.from..tie.to] { ending.has_key(tie.depth) }
  proved require endings[tie.from..tie.to].sorted((a, b) => a.key < b.key)
  claim are_ties(lines, ties), is_sorted_but_for(lines, ties)

  proof compares_keys(endings, tie)
  var from = tie.from
  for to in tie.from + 1..tie.to + 1 {
    invariant tie.from <= from < to or from == to == tie.to, to <= tie.to or from == tie.to
    invariant every i in from..min(to, tie.to) { endings[i].key == endings[from].key }
    invariant are_ties(lines, ties), every each in ties { each.to <= from }
    invariant every j in 0..lines.size {
      every i in 0..j {
        lines[i].word <= lines[j].word or is_tied(ties, i, j) or (from <= i and j < tie.to)
      }
    }

    if to < tie.to and endings[to].key == endings[from].key { continue }
    if to - from > 1 { ties.push(Tie { from, to, depth: tie.depth + key_letters }) }
    from = to
  }
}

// Packs the first seven letters above the length, which stops counting at eight. The length tells
// a missing letter from letter 0, so different endings only tie if both have more than seven.
inline fn key_of(ending: [u8]) -> Int {
  claim result == key_for(ending)

  first_letters = ending.load_le64_padded().swap_bytes() >> 8
  Int(first_letters << 4) | min(ending.size, key_letters + 1)
}
