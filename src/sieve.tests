import random
import ./helpers {
  kept_words, random_grammar, random_selection, small_graph, sorted_paths, split_all,
}
import ./grammar { Grammar }
import ./rewriting
import ./selection { Selection }

fn kept(
  language: Grammar,
  selected: Selection,
  min_saving: Int = rewriting.usual_min_saving,
) -> List<List<u8>> {
  tagged = Tags.new(language, selected)
  sorted_paths(kept_paths(small_graph(language, tagged, min_saving), tagged))
}

test "the sieve keeps the words that testing each way does" (seed: u16) {
  var rng = random.new(seed)
  language = random_grammar(edit rng)
  selected = random_selection(edit rng)
  expected = kept_words(language, selected).map(way => copy way.1).sorted()
  expect kept(language, selected) == expected and kept(language, selected, split_all) == expected
}

test "a gloss that every way has keeps them all, or none" {
  language = grammar.parse("letters a b\n<g> = #G\n<x> = a | b\nwords <x> " + each("#G", "<g>"))
  expect kept(language, Selection { wanted: ["G"] }) == [[0], [1]]
  expect kept(language, Selection { unwanted: ["G"] }) == []
  expect kept(language, Selection { wanted: ["G"], unwanted: ["G"] }) == []
}

test "the sieve doesn't try every subset of many glosses" {
  wanted = List.filled_by(120, n => "G{n}")
  slots = List.filled_by(60, n => "<x{n}> = a | b #G{n} #G{n + 60}\n").join("")
  in_turn = "letters a b\n{slots}words" + List.filled_by(60, n => " <x{n}>").join("")
  expect kept(grammar.parse(in_turn), Selection { wanted }) == [List.filled(60, u8(1))]

  choices = wanted.map(name => "a #{name}").join(" | ")
  too_few = "letters a\n<x> = {choices}\nwords" + " <x>".repeat(9)
  expect kept(grammar.parse(too_few), Selection { wanted }) == []
}
