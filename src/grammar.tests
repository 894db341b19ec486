fn refusal(source: Str) -> Text {
  _ = parse(source) catch e { return "{e.line}: {e.message}" }
  "accepted"
}

test "letters, seams and names become items" {
  grammar = parse("letters b a ba\n<x> = b a+ba | 0\nwords <x>? a\n  | <x> <x>")
  expect grammar.parts.map(part => copy part.choices) == [
    [[:symbols([0, 1, seam, 2])], [:symbols([])]],
    [[], [:part(0)]],
    [[:part(1), :symbols([1])], [:part(0), :part(0)]],
  ]
  expect grammar.words == 2 and grammar.form_count() == 3 + 4
}

test refusal {
  "// nothing"                  => "1: the grammar is empty"
  "words a"                     => `1: expected "letters", but found "words"`
  "letters"                     => "1: there are no letters"
  "letters a\n  a"              => `2: the letter "a" is listed twice`
  "letters a 0"                 => `1: expected a letter, but found "0"`
  "letters a\n<x> = a"          => `2: the grammar has no "words" statement`
  "letters a\nwords a\nwords a" => `3: there's already a "words" statement`
  "letters a\nwords a\n  | ab"  => `3: "ab" can't be spelled with the letters`
  "letters a\n<x> = a <x>"      => "2: <x> isn't defined above this statement"
  "letters a\n<x> = a\n<x> = a" => "3: <x> is defined twice"
  "letters a\n<x>"              => "2: expected = after <x>"
  "letters a\n<x> a"            => `2: expected =, but found "a"`
  "letters a\n<x> ="            => "2: a choice is missing; write 0 for one that adds nothing"
  "letters a\nwords a\n | a |"  => "3: a choice is missing; write 0 for one that adds nothing"
  "letters a\nwords a?"         => "2: ? can only follow a <name>"
  "letters a\nwords a #"        => `2: expected letters, + or a <name>, but found "#"`
  "letters a\nword a"           => `2: expected a <name> or "words", but found "word"`
}

test "an alphabet may have 250 letters, and no more" {
  letters = List.filled_by(250, i => "x{i}").join(" ")
  expect refusal("letters {letters}\nwords x249") == "accepted"
  expect refusal("letters {letters} y\nwords y") == "1: there are over 250 letters"
}

test "a grammar with too many forms to count is refused" {
  start = "letters a b\n<x> = a | b\nwords"
  half = " <x>".repeat(62)
  expect parse(start + half).form_count() == 1 << 62
  expect refusal(start + half + each(" <x>", " |" + half))
    == "3: this makes more than 9,223,372,036,854,775,807 forms"
}
