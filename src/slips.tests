import random
import ./grammar { Grammar }
import ./helpers { random_grammar, sorted_words }

test "with a graph or without, a struck word is a slip just if no way makes it" (seed: u16) {
  var rng = random.new(seed)
  language = random_grammar(edit rng)
  all = sorted_words(language)
  sought = Set.of(List.filled_by([1, 3, 600][rng.below(3)], _ => {
    start = all[rng.below(all.size)].first_items([rng.below(8), 1000][rng.below(2)])
    start + List.filled(rng.below(4) / 3, u8(rng.below(5)))
  }))

  striking = Grammar { ..language, struck: sought }
  for graph_work in [0, 1_000_000] {
    var maker = Maker.new(striking, graph_work)
    expect unmade(edit maker) == sought.difference(Set.of(all))
  }
}

test "without a graph, the search for slips stops once it has found every word" {
  language = grammar.parse("letters a b\nexcept b\n<x> = a | b\nwords b |" + " <x>".repeat(50))
  var maker = Maker.new(language, graph_work: 0)
  expect unmade(edit maker).is_empty()
}
