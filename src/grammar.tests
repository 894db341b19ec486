import random
import ./helpers { random_source, refusal, with_glosses }

test "letters, seams and names become items" {
  grammar = parse("letters b a ba\n<x> = b a+ba | 0\nwords <x>? a\n  | <x> <x>")
  expect grammar.parts.map(part => copy part.choices) == [
    [[:symbols([0, 1, seam, 2])], [:symbols([])]],
    [[], [:part(0)]],
    [[:part(1), :symbols([1])], [:part(0), :part(0)]],
  ]
  expect grammar.words == 2 and grammar.form_count() == 3 + 4
}

test refusal {
  "// nothing"                  => "1: the grammar is empty"
  "words a"                     => `1: expected "letters", but found "words"`
  "letters"                     => "1: there are no letters"
  "letters a\n  a"              => `2: the letter "a" is listed twice`
  "letters a 0"                 => `1: expected a letter, but found "0"`
  "letters a\n<x> = a"          => `2: the grammar has no "words" statement`
  "letters a\nwords a\nwords a" => `3: there's already a "words" statement`
  "letters a\nwords a\n  | ab"  => `3: "ab" can't be spelled with the letters`
  "letters a\n<x> = a <x>"      => "2: <x> isn't defined above this statement"
  "letters a\n<x> = a\n<x> = a" => "3: <x> is defined twice"
  "letters a\n<x>"              => "2: expected = after <x>"
  "letters a\n<x> a"            => `2: expected =, but found "a"`
  "letters a\n<x> ="            => "2: a choice is missing; write 0 for one that adds nothing"
  "letters a\nwords a\n | a |"  => "3: a choice is missing; write 0 for one that adds nothing"
  "letters a\nwords a?"         => "2: ? can only follow a <name>"
  "letters a\nwords a #"        => `2: expected letters, + or a <name>, but found "#"`
  "letters a\nword a"           => `2: expected a <name>, "words", "change" or "except", but found "word"`
}

test "an alphabet may have 250 letters, and no more" {
  letters = List.filled_by(250, i => "x{i}").join(" ")
  expect refusal("letters {letters}\nwords x249") == "accepted"
  expect refusal("letters {letters} y\nwords y") == "1: there are over 250 letters"
}

test "a grammar with too many forms to count is refused" {
  start = "letters a b\n<x> = a | b\nwords"
  half = " <x>".repeat(62)
  expect parse(start + half).form_count() == 1 << 62
  expect refusal(start + half + each(" <x>", " |" + half))
    == "3: this makes more than 9,223,372,036,854,775,807 forms"
}

test "a change becomes one pattern, with its target marked" {
  source = "letters a b c\n<v> = a\n<w> = <v> | c | +\nwords a\nchange b+ -> cc / # <w> _ a #"
  pattern: List<List<u8>> = [[word_start], [0, 2, seam], [1], [seam], [0], [word_end]]
  expect parse(source).changes == [
    Change {
      pattern: pattern.map(symbols => Set.of(symbols)),
      target_at: 2,
      target_size: 2,
      replacement: [2, 2],
      line: 5,
    },
  ]
}

fn change_refusal(change: Str) -> Text {
  refusal("letters a b\n<long> = a | ab\n<maybe> = a | 0\nwords a\nchange {change}")
}

test change_refusal {
  "a b"            => "5: a change needs a ->"
  "a ->"           => "5: a side of -> is missing; write 0 for nothing"
  "-> a / b _"     => "5: a side of -> is missing; write 0 for nothing"
  "a -> b / a"     => "5: a change needs a _ after its /"
  "0 -> b"         => "5: a change from 0 has to say where, after a /"
  "a -> b / _ a _" => `5: expected letters, + or a <name>, but found "_"`
  "a -> b / a # _" => `5: expected letters, + or a <name>, but found "#"`
  "a -> <long>"    => `5: expected letters, + or 0, but found "<long>"`
  "<long> -> a"    => "5: <long> can't be in a change, as not every choice is one letter"
  "<maybe> -> a"   => "5: <maybe> can't be in a change, as not every choice is one letter"
}

test "a gloss is kept with its place in its choice" {
  grammar = parse("letters a\n<x> = a\nwords a | #A <x>? #B #A a | #C")
  expect grammar.parts[grammar.words].glosses == [
    Gloss { choice: 1, items_before: 0, name: "A" },
    Gloss { choice: 1, items_before: 1, name: "B" },
    Gloss { choice: 1, items_before: 1, name: "A" },
    Gloss { choice: 2, items_before: 0, name: "C" },
  ]
  expect grammar.form_count() == 1 + 2 + 1
}

test "a # in a choice is refused unless it begins a gloss" {
  stray = each("#", "# a", "#0", "##A", "#A#", "#<x>", "#+", "#//A", "#\n  A")
  expect refusal("letters a\n<x> = a\nwords a\n  | a {stray}")
    == `4: expected letters, + or a <name>, but found "#"`
}

test "a gloss can't be optional" {
  expect refusal("letters a\n<x> = a\nwords <x> #A?") == "3: ? can only follow a <name>"
}

test "a part of glossed letters serves in a change, but not if a choice is only a gloss" {
  start = "letters a b\n<v> = #A a #B\n<w> = #C <v> #D | b#E\n<x> = a | #F\nwords a\nchange"
  expect parse("{start} <w> -> 0").changes[0].pattern == [Set.of([u8(0), 1])]
  expect refusal("{start} <x> -> 0").starts_with("6: <x> can't be in a change")
}

test "adding glosses changes nothing else in a grammar" (seed: u16) {
  var rng = random.new(seed)
  source = random_source(edit rng)
  plain = parse(source)
  glossed = parse(with_glosses(edit rng, source))
  expect glossed.parts.map(part => Part { ..part, glosses: [] }) == plain.parts
  expect glossed.words == plain.words and glossed.changes == plain.changes
}
