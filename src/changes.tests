import random

fn changed(form: Str, statements: Str) -> Text {
  language = grammar.parse("letters a b c d\n<x> = a | b\nwords 0 {form}\n{statements}")
  [[:symbols(symbols)]] = language.parts[language.words].choices else panic("there's one form")
  var word = List<u8>(), spare = List<u8>(), text = List<u8>()
  Changes.new(language.changes).apply(symbols, edit word, edit spare)
  language.alphabet.spell(word, edit text)
  text.utf8_lossy()
}

test changed {
  "a+b", ""                              => "ab"
  "aca", "change a -> bd"                => "bdcbd"
  "aaa", "change aa -> c"                => "ca"
  "aaaa", "change a -> b / a _"          => "abbb"
  "acbca", "change c -> d / <x> _ <x>"   => "adbda"
  "aca", "change a -> 0 / # _"           => "ca"
  "aca", "change a -> 0 / _ #"           => "ac"
  "ab", "change 0 -> c / _ #"            => "abc"
  "", "change 0 -> c / # _ #"            => "c"
  "c+cc", "change 0 -> a / c + _ c"      => "cacc"
  "a+b", "change ab -> c"                => "ab"
  "a+b", "change + -> 0\nchange ab -> c" => "c"
  "ab", "change a -> b\nchange b -> c"   => "cc"
  "ab", "change b -> c\nchange a -> b"   => "bc"
}

test "the whole of a long pattern has to match" {
  run = "b".repeat(each(7, 8, 9, 70))
  change = "change c -> d / a {run} _"
  expect changed("a{run}c", change) == "a{run}d"
  expect changed("c{run}c", change) == "c{run}c"
  expect changed("{run}c", "change c -> d / aaa {run} _") == "{run}c"
}

// The plain version tries every change at every place.
fn apply_plainly(changes: [Change], form: [u8]) -> List<u8> {
  var word: List<u8> = [word_start]
  word += form
  word.push(word_end)
  for change in changes {
    var out = List<u8>(), at = 0
    while at < word.size {
      start = at - change.target_at
      is_match = start >= 0
        and start + change.pattern.size <= word.size
        and List
          .filled_by(change.pattern.size, i => i)
          .all(i => change.pattern[i].has(word[start + i]))
      if is_match { out += change.replacement }
      if is_match and change.target_size > 0 {
        at += change.target_size
      } else {
        out.push(word[at])
        at += 1
      }
    }

    word = out
  }

  word.filter(symbol => symbol != seam and symbol != word_start and symbol != word_end)
}

fn random_symbols(edit rng: random.Rng, count: Int) -> List<u8> {
  List.filled_by(count, _ => [u8(0), 1, seam][rng.below(3)])
}

fn random_change(edit rng: random.Rng) -> Change {
  size = 1 + rng.below(11)
  var pattern = List.filled_by(size, _ => Set.of(random_symbols(edit rng, size)))
  var target_at = rng.below(size + 1)
  target_size = rng.below(size - target_at + 1)
  if rng.below(4) == 0 { pattern.push(Set.of([word_end])) }
  if rng.below(4) == 0 {
    pattern.insert(0, Set.of([word_start]))
    target_at += 1
  }

  replacement = random_symbols(edit rng, rng.below(target_size + 2))
  Change { pattern, target_at, target_size, replacement, line: 1 }
}

test "changes agree with the plain version, over several banks" (seed: u16) {
  var rng = random.new(seed), word = List<u8>(), spare = List<u8>()
  all = List.filled_by(rng.below(30), _ => random_change(edit rng))
  changes = Changes.new(all)
  for _ in 0..10 {
    form = random_symbols(edit rng, rng.below(16))
    changes.apply(form, edit word, edit spare)
    expect word == apply_plainly(all, form)
  }
}
