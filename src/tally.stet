// The terms in which claims describe words and their counts. None of this is ever run.

pub spec data Line { word: List<u8>, count: Int }

// Adds up the counts on the lines that have this word.
pub spec fn total(lines: [Line], word: [u8]) -> Int {
  lines.sum(line => if line.word == word { line.count } else { 0 })
}

// Whether each word has only one line, and each line counts for something.
pub spec fn is_tally(lines: [Line]) -> Bool {
  every line in lines { 1 <= line.count == total(lines, line.word) }
}

// The same, with the words in the language's order, which is that of their bytes.
pub spec fn is_in_order(lines: [Line]) -> Bool {
  every j in 0..lines.size {
    lines[j].count >= 1 and every i in 0..j { lines[i].word < lines[j].word }
  }
}

pub spec fn starting_with(lines: [Line], prefix: [u8]) -> [Line] {
  lines.filter(line => line.word.starts_with(prefix))
}

// Choosing a tally's lines by a prefix and sorting them leaves each word's count as it was.
pub proof fn sorts_chosen(all: [Line], prefix: [u8], lines: [Line]) {
  require is_tally(all), is_permutation(lines, starting_with(all, prefix))
  require every j in 0..lines.size {
    every i in 0..j { lines[i].word <= lines[j].word }
  }

  claim is_in_order(lines), every line in lines { all.has(line) }
  claim every word: List<u8> {
    total(lines, word) == if word.starts_with(prefix) { total(all, word) } else { 0 }
  }

  prove every line in lines { 1 <= line.count == total(lines, line.word) }
}

pub spec fn all_before(earlier: [Line], later: [Line]) -> Bool {
  every a in earlier {
    every b in later { a.word < b.word }
  }
}

pub proof fn joins_in_order(earlier: [Line], later: [Line]) {
  require is_in_order(earlier), is_in_order(later), all_before(earlier, later)
  claim is_in_order(earlier + later)
}

pub proof fn has_no_repeats(lines: [Line], a: Int, b: Int) {
  require is_tally(lines), 0 <= a < b < lines.size
  claim lines[a].word != lines[b].word
}

pub proof fn takes_new_word(lines: [Line], line: Line) {
  require is_tally(lines), total(lines, line.word) == 0, line.count >= 1
  claim is_tally(lines + [line])
}

pub proof fn takes_new_count(lines: [Line], at: Int, count: Int) {
  require is_tally(lines), 0 <= at < lines.size, count >= 1
  claim is_tally(lines.with_item_at(at, Line { word: lines[at].word, count }))
  claim is_tally(lines.without(at)), total(lines.without(at), lines[at].word) == 0
}

pub proof fn is_first(lines: [Line], at: Int) {
  require is_tally(lines), 0 <= at < lines.size
  claim total(lines[..at], lines[at].word) == 0
}
