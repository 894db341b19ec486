import random
import ./helpers { random_grammar, sorted_forms, sorted_paths }

test "a graph's paths are the expander's forms" (seed: u16) {
  var rng = random.new(seed)
  language = random_grammar(edit rng)
  expected = sorted_forms(language).map(form => concat([[word_start], form, [word_end]]))
  expect sorted_paths(Graph.of_forms(language, 10_000)) == expected.sorted()
}

test "forms that go on alike share their nodes" {
  language = grammar.parse("letters a b\n<x> = a | b\n<y> = a | b\nwords a <x> | b <y> | 0")
  expect Graph.of_forms(language, 1000).nodes.size == 5
  largest = grammar.parse("letters a b\n<x> = a | b\nwords" + " <x>".repeat(62))
  expect Graph.of_forms(largest, 1000).nodes.size == 62 + 3
}

test "a graph is given up for too much work, too long a path or parts that nest too deeply" {
  start = "letters a b\n<p0> = a | b\n<a> = a\n"
  expect Graph.of_forms(grammar.parse(start + "words <p0> <p0>"), 30) fails TooLarge {}

  nested = List.filled_by(1100, n => "<p{n + 1}> = <p{n}> a\n").join("") + "words <p1100>"
  language = grammar.parse(start + each(nested, "words" + " <a>".repeat(1100)))
  expect Graph.of_forms(language, 1_000_000) fails TooLarge {}
}
