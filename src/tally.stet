// The terms in which claims describe words and their counts. None of this is ever run.

pub spec data Line { word: List<u8>, count: Int }

// Adds up the counts on the lines that have this word.
pub spec fn total(lines: [Line], word: [u8]) -> Int {
  lines.sum(line => if line.word == word { line.count } else { 0 })
}

// Whether each word has only one line, and each line counts for something.
pub spec fn is_tally(lines: [Line]) -> Bool {
  every line in lines { 1 <= line.count == total(lines, line.word) }
}

pub proof fn has_no_repeats(lines: [Line], a: Int, b: Int) {
  require is_tally(lines), 0 <= a < b < lines.size
  claim lines[a].word != lines[b].word

  word = lines[a].word
  prove total(lines, word) == total(lines[..b], word) + total(lines[b..], word)
  prove total(lines[..b], word) >= lines[a].count
  prove lines[b].word != word or total(lines[b..], word) >= 1
}

pub proof fn takes_new_word(lines: [Line], line: Line) {
  require is_tally(lines), total(lines, line.word) == 0, line.count >= 1
  claim is_tally(lines + [line])
}

pub proof fn takes_new_count(lines: [Line], at: Int, count: Int) {
  require is_tally(lines), 0 <= at < lines.size, count >= 1
  claim is_tally(lines.with_item_at(at, Line { word: lines[at].word, count }))
  claim is_tally(lines.without(at)), total(lines.without(at), lines[at].word) == 0

  prove every i in 0..lines.size { i == at or lines[i].word != lines[at].word } by {
    if i != at { has_no_repeats(lines, min(i, at), max(i, at)) }
  }
}

pub proof fn is_first(lines: [Line], at: Int) {
  require is_tally(lines), 0 <= at < lines.size
  claim total(lines[..at], lines[at].word) == 0

  prove every i in 0..at { lines[i].word != lines[at].word } by { has_no_repeats(lines, i, at) }
}
