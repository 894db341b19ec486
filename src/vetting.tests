import random
import ./grammar { Grammar }
import ./helpers { accepted, random_source, refusal, sorted_words }

test "an accent reaches its vowel across other marks, but not across a letter" {
  start = "letters t a á \u{330} \u{301}\n<x> = + | 0\nwords a" + " <x>".repeat(each(0, 2))
  expect refusal("{start} \u{330} <x> \u{301}").starts_with("1: a word has \"\u{301}\" after \"a\"")
  expect refusal("{start} t <x> \u{301}") == "accepted"
  expect refusal("{start} \u{301}\nchange + -> 0\nchange a \u{301} -> á") == "accepted"
}

test "except may come anywhere after the letters, go on over lines and repeat a word" {
  source =
    "letters a á s h sh\nexcept ash // taboo\n  a\u{301} 0\nwords as+h | á | + | a\nexcept ash"
  expect accepted(source).struck == Set<List<u8>>.of([[0, 4], [1], []])
}

fn with_line(source: Str, at: Int, line: Str) -> Text {
  var lines = source.lines()
  lines.insert(at, line)
  lines.join("\n")
}

test "an except that begins a line strikes its word, or the grammar is refused" (seed: u16) {
  var rng = random.new(seed)

  // These letters can spell "except", so it would also pass for a part of a form or a change.
  source = random_source(edit rng).replace("letters", "letters exc ept")
  plain = accepted(source)
  all = sorted_words(plain)
  word = all[rng.below(all.size)]
  spelled = word.map(letter => copy plain.alphabet.spellings[letter]).join("")
  before = ["", " ", "\t", "\u{a0}", "\u{3000} "][rng.below(5)]
  between = [" ", "\t", "\n  ", "// taboo\n "][rng.below(4)]
  added = "{before}except{between}{if word.is_empty() { "0" } else { spelled }}"

  for at in 0..=source.lines().size {
    language = accepted(with_line(source, at, added)) catch e {
      expect e.line == at + 1 and (at == 0 or not before.is_empty())
      continue
    }

    without = accepted(with_line(source, at, "\n".repeat(added.count("\n"))))
    expect language == Grammar { ..without, excepted: language.excepted, struck: Set.of([word]) }
  }
}

fn except_refusal(words: Str) -> Text {
  refusal("letters a k g\n<x> = ak #A\nwords <x> +a | a\nchange k -> g\nexcept {words}")
}

test except_refusal {
  "aga a aga"          => "accepted"
  "// nothing yet"     => `5: expected a word after "except"`
  "a\nexcept"          => `6: expected a word after "except"`
  "ag+a"               => `5: expected a whole word, but found "+"`
  "a\n  <x>"           => `6: expected a whole word, but found "<x>"`
  "aga #A"             => `5: expected a whole word, but found "#"`
  "aga | a"            => `5: expected a whole word, but found "|"`
  "a Aga"              => `5: "Aga" can't be spelled with the letters`
  "ag"                 => `5: "ag" can't be struck, as the grammar doesn't make it`
  "0"                  => `5: "0" can't be struck, as the grammar doesn't make it`
  "a\n  aka\n  aa aka" => `6: "aka" can't be struck, as the grammar doesn't make it`
  "aka Aga"            => `5: "aka" can't be struck, as the grammar doesn't make it`
  "Aga\nexcept aka"    => `5: "Aga" can't be spelled with the letters`
}

test "striking a word doesn't excuse its accents" {
  source = "letters a \u{310} \u{301}\nwords a | a\u{310}\u{301}\nexcept a\u{310}\u{301}"
  expect refusal(source).starts_with("1: a word has")
}
