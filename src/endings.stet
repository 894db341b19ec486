// Sorts word endings letter by letter, with a shorter one before any that it begins.
//
// Comparing endings where they lie would chase two pointers for each comparison. So the next few
// letters of each are packed into a number, the numbers are sorted, and only the endings that tie
// are read again.
import ./tally { Line }

const key_letters = 7

pub type Count = Int where it >= 1

// Only the sort uses `key`.
pub data Ending { letters: [u8], count: Count, key: Int = 0 }

pub spec fn Ending.line(self) -> Line { Line { word: @letters, count: @count } }
pub spec fn lines_of(endings: [Ending]) -> [Line] { endings.map(ending => ending.line()) }

// A run of endings that agree in their first `depth` letters, and are still to be sorted.
type Tie { from: Int, to: Int, depth: Int }

// The endings have to be different from each other.
pub fn sort(edit endings: [Ending]) {
  var ties: List<Tie> = [Tie { from: 0, to: endings.size, depth: 0 }]
  while ties.pop() is some(tie) {
    edit run = endings[tie.from..tie.to]
    for edit ending in run { ending.key = key_of(ending.letters[tie.depth..]) }

    run.sort_by_int(ending => ending.key)

    var from = 0
    for to in 1..=run.size {
      if to < run.size and run[to].key == run[from].key { continue }
      if to - from > 1 {
        ties.push(Tie { from: tie.from + from, to: tie.from + to, depth: tie.depth + key_letters })
      }

      from = to
    }
  }
}

// Packs the first seven letters above the length, which stops counting at eight. The length tells
// a missing letter from letter 0, so different endings only tie if both have more than seven.
inline fn key_of(ending: [u8]) -> Int {
  first_letters = ending.load_le64_padded().swap_bytes() >> 8
  Int(first_letters << 4) | min(ending.size, key_letters + 1)
}
