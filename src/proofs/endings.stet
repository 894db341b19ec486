// What's left to do partway through the sort, and the lemmas about that.
part of endings

spec fn padded(ending: [u8], at: Int) -> Int { Int(ending.get(at) else 0) }

// The letters from `at` up to the key's last, as one number.
spec fn number_from(ending: [u8], at: Int) -> Int {
  decreases max(key_letters - at, 0)

  if not 0 <= at < key_letters { return 0 }
  padded(ending, at) * (1 << (8 * (key_letters - 1 - at))) + number_from(ending, at + 1)
}

spec fn key_for(ending: [u8]) -> Int {
  opaque

  16 * number_from(ending, 0) + min(ending.size, key_letters + 1)
}

spec fn Ending.has_key(self, depth: Int) -> Bool {
  0 <= depth <= @letters.size and @key == key_for(@letters[depth..])
}

spec fn Tie.has(self, i: Int, j: Int) -> Bool { @from <= i and j < @to }

spec fn is_tied(ties: [Tie], i: Int, j: Int) -> Bool {
  any tie in ties { tie.has(i, j) }
}

spec fn is_tie(lines: [Line], tie: Tie) -> Bool {
  0 <= tie.from <= tie.to <= lines.size and tie.depth >= 0 and every i in tie.from..tie.to {
    lines[i].word.first_items(tie.depth) == lines[tie.from].word.first_items(tie.depth)
  }
}

spec fn are_ties(lines: [Line], ties: [Tie]) -> Bool {
  (every tie in ties { is_tie(lines, tie) }) and every b in 0..ties.size {
    every a in 0..b { ties[a].to <= ties[b].from }
  }
}

spec fn is_sorted_but_for(lines: [Line], ties: [Tie]) -> Bool {
  every j in 0..lines.size {
    every i in 0..j { lines[i].word <= lines[j].word or is_tied(ties, i, j) }
  }
}

// The last tie's endings can be put in any order.
proof fn reorders_last(before: [Line], lines: [Line], ties: [Tie], tie: Tie) {
  require are_ties(before, ties + [tie]), is_sorted_but_for(before, ties + [tie])
  require 0 <= tie.from <= tie.to <= lines.size == before.size
  require before[..tie.from] == lines[..tie.from], before[tie.to..] == lines[tie.to..]
  require is_permutation(lines[tie.from..tie.to], before[tie.from..tie.to])
  claim is_permutation(lines, before)
  claim are_ties(lines, ties + [tie]), is_sorted_but_for(lines, ties + [tie])

  (was, now) = (before[tie.from..tie.to], lines[tie.from..tie.to])
  prove every line in was {
    line.word.first_items(tie.depth) == before[tie.from].word.first_items(tie.depth)
      and (every i in 0..tie.from { before[i].word <= line.word })
      and every j in tie.to..before.size { line.word <= before[j].word }
  }
}

proof fn keys_compare(a: [u8], b: [u8]) {
  claim if key_for(a) < key_for(b) { a < b }
  claim if key_for(a) == key_for(b) { a.first_items(key_letters) == b.first_items(key_letters) }

  numbers_compare(a, b, 0)
}

proof fn numbers_compare(a: [u8], b: [u8], at: Int) {
  require 0 <= at <= key_letters, at <= a.size, at <= b.size, a[..at] == b[..at]
  decreases key_letters - at

  spec a_key = 16 * number_from(a, at) + min(a.size, key_letters + 1)
  spec b_key = 16 * number_from(b, at) + min(b.size, key_letters + 1)
  claim if a_key < b_key { a < b }
  claim if a_key == b_key { a.first_items(key_letters) == b.first_items(key_letters) }

  if at < key_letters {
    number_fits(a, at + 1)
    number_fits(b, at + 1)
    if at < a.size and at < b.size and a[at] == b[at] { numbers_compare(a, b, at + 1) }
  }
}

proof fn number_fits(ending: [u8], at: Int) {
  require 0 <= at <= key_letters
  decreases key_letters - at
  claim 0 <= number_from(ending, at) < 1 << (8 * (key_letters - at))
  claim if at >= ending.size { number_from(ending, at) == 0 }

  if at < key_letters { number_fits(ending, at + 1) }
}

// Within a tie, the keys either give the order or show that the next letters tie too.
proof fn compares_keys(endings: [Ending], tie: Tie) {
  spec lines = lines_of(endings)
  spec deeper = tie.depth + key_letters

  require is_tie(lines, tie),
    every ending in endings[tie.from..tie.to] { ending.has_key(tie.depth) }

  claim every i in tie.from..tie.to {
    every j in tie.from..tie.to {
      (if endings[i].key < endings[j].key { lines[i].word < lines[j].word })
        and if endings[i].key == endings[j].key {
          lines[i].word.first_items(deeper) == lines[j].word.first_items(deeper)
        }
    }
  } by {
    (a, b) = (lines[i].word, lines[j].word)
    keys_compare(a[tie.depth..], b[tie.depth..])
    less_past(a, b, tie.depth)
  }
}
